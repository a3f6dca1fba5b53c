// What the tests use to run the real main on a simulated machine, and to read what it saved.
import server/scenarios { CommandResult, read_file, run_command, write_file }
import ./main

// Some tests rely on the letters that this lacks, such as ㅋ, ㅊ and th.
pub const mouth_table = """
  closure M
  opening ㅁ ㅂ ㅍ = M
  opening ㄴ ㄷ ㅌ ㄹ = N
  opening ㄱ = K
  opening ㅇ ㅎ = -
  vowel ㅏ = A
  vowel ㅓ = EO
  vowel ㅐ ㅔ = E
  vowel ㅗ = O
  vowel ㅣ = I
  vowel ㅘ = O A
  ending ㅁ ㅂ = M
  ending ㄴ ㅌ ㄹ = N
  vowel ㅑ = I A
  vowel ㅟ = U I
  opening ㅆ = S
  opening f v = F
  ending v = F
  """

pub const mina = "character mina\nshapes rest M N S K F A EO E O U I\nrest rest\n"
pub const duet = "{mina}character joon\nshapes idle M A EO E O I\nrest idle\n"

// `files` has the name and the text of each file that the machine starts with.
pub fn with_tool(files: [(Str, Str)] = [], scene: fn()) {
  contents = files.map(((name, text)) => (name, text.bytes))
  scenarios.run(main.main, autostart: false, files: contents, scene)
}

// Runs the command on these texts. It saves to the folder `cues`.
pub fn sing(
  song: Str,
  options: Str = "",
  table: Str = mouth_table,
  cast: Str = mina,
  words: Str? = none,
  rules: Str? = none,
) -> CommandResult {
  write_file("song.txt", song)
  var arguments = "song.txt"
  for (name, given) in [
    ("mouths", some(table)),
    ("cast", some(cast)),
    ("words", words),
    ("rules", rules),
  ] {
    text = given else continue
    write_file("{name}.txt", text)
    arguments += " --{name} {name}.txt"
  }

  run_command("{arguments} {options} --out cues")
}

pub fn saved(path: Str) -> Text { read_file(path) else panic("it was saved") }

// Returns a singer's cues, as in M:2 A:4.
pub fn cues(singer: Str = "mina") -> Text {
  rows = saved("cues/{singer}.cues.csv").lines()
  shapes = rows[1..].map(row => row.split(',').last() else panic("a row has cells"))
  shapes.chunks_by(shape => shape).map(run => "{run[0]}:{run.size}").join(" ")
}

// Returns the rows and headings of Mina's review sheet, without their layout.
pub fn sheet() -> List<Text> {
  saved("cues/mina.review.txt")
    .lines()[3..]
    .filter(line => not line.is_blank() and not line.contains("remarks"))
    .map(line => line.words().list().join(" "))
}

// Returns the written, sung and letters columns of the listed rows on Mina's review sheet.
pub fn listed_rows() -> List<Text> {
  saved("cues/mina.review.txt").lines().filter(row => row.contains("listed")).map(row => {
    row.words().list()[1..].filter(cell => not cell.has(':') and cell != "listed").join(" ")
  })
}

pub fn summary(text: Str) -> CommandResult { CommandResult { stdout: "{text}\n" } }

pub fn refusal(exit_code: Int, message: Str) -> CommandResult {
  CommandResult { exit_code, stderr: "mouthcues: {message}\n" }
}
