import server/scenarios
import ./command { cues, mouth_table, sing, summary, with_tool }
import ./source { problem_in }

const example_cast: Str = embed "../example/cast.txt"
const example_table: Str = embed "../example/mouths.txt"

// Lists what a character shows for each of the shapes, with a dash for nothing.
fn shown(character: Character, shapes: Str) -> Text {
  table = mouths.read(example_table)
  shapes.words()
    .map(shape => if character.drawing_for(shape, table) is some(at) {
      character.drawings[at]
    } else {
      "-"
    })
    .join(" ")
}

test "a shape is shown by its own drawing, or else by the first substitute that has one" {
  [mina, joon, bori] = read(example_cast) else panic("there are three")
  expect shown(mina, "M A EO E U N") == "M A EO E U N"
  expect shown(joon, "M A EO E U N") == "M A O I O -"
  expect shown(bori, "M A EO E U N") == "shut open round open round -"
  expect bori.drawings[bori.rest] == "shut"
}

test "`show` comes before a drawing of the same name" {
  expect shown(read("character 미나\nshow A = O\nrest A\nshapes A\nshapes O")[0], "A") == "O"
}

test "a comment's words aren't drawings, even with no space before it" {
  expect read("character a\nshapes A O# no M yet\nrest A")[0].drawings == ["A", "O"]
}

test "a shape's name may have a # in the middle, in the table and in the cast" {
  table = mouths.read("closure M\nopening ㅁ = M\nsubstitute A#1 = O#2# round")
  character = read("character a\nshapes O#1 O#2\nrest O#1")[0]
  expect character.drawing_for("A#1", table) == 1
}

test "the first substitute wins, and its own substitutes aren't tried" {
  character = read("character a\nshapes A O\nrest A")[0]
  expect shown(character, "EO EU") == "O -"
}

test "the lips meet in whichever drawing shows a closure" {
  table = mouths.read("{example_table}\nsubstitute M = B")
  (drawings, closed) = each(("M", [1]), ("B", [1]), ("M shut\nshow M = shut", [2]), ("O", []))
  expect read("character a\nrest A\nshapes A {drawings}")[0].closed_drawings(table) == closed
}

test "names that would share a file on some disks are refused, in any alphabet" {
  (first, second) = each(("Éva", "éva"), ("Аня", "аня"))
  expect problem_in(
    read,
    "character {first}\nshapes X\nrest X\ncharacter {second}\nshapes X\nrest X",
  ) == "4: there's already a character called `{second}`"
}

test "each mistake is reported with its line" {
  expect problem_in(read, "") == "0: the cast is empty"
  expect problem_in(read, "shapes A") == "1: expected `character` before this"
  expect problem_in(read, "character a b") == "1: expected `character NAME`"
  expect problem_in(read, "character all") == "1: `all` means the whole cast"
  expect problem_in(read, "character ../a") == "1: a name can only have letters, digits, - and _"
  expect problem_in(read, "character a\nshapes A")
    == "1: a needs a resting shape, as in `rest idle`"
  expect problem_in(read, "character a\nrest X") == "2: `X` isn't among this character's `shapes`"

  start = "character a\nshapes X\nrest X\n"
  expect problem_in(read, "{start}rest X") == "4: `rest` is given twice"
  expect problem_in(read, "{start}mouth X").starts_with("4: expected `character`, `shapes`")
  expect problem_in(read, "{start}show A = Y") == "4: `Y` isn't among this character's `shapes`"
  expect problem_in(read, "{start}show A = X X") == "4: expected `show SHAPE... = SHAPE`"
  expect problem_in(read, "{start}show A A = X") == "4: `A` is shown twice"
  expect problem_in(read, "{start}character A\nshapes X\nrest X")
    == "4: there's already a character called `A`"
}

test "a mascot sings with substitutes, in drawings of its own" with scenarios {
  with_tool(() => {
    table = mouth_table.replace("ㅘ = O A", "ㅘ = U A") + "\nsubstitute EO = O A\nsubstitute U = O"
    bori = "character bori\nshapes shut open round\nrest shut\n"
      + "show M = shut\nshow A I = open\nshow O = round\n"
    song = "line bori\n0 0.25 넘\n0.25 0.375 와\n"
    expect sing(song, table: table, cast: bori + command.mina) == summary("""
      bori: 9 frames, 2 syllables, 1 simplified, 0 to check
      mina: 9 frames, 0 syllables, 0 simplified, 0 to check
      """)
    expect cues("bori") == "round:4 shut:2 open:3"
  })
}
