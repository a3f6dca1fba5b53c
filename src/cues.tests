import ./cast { Character, Drawing }

const puppet = Character { name: "a", drawings: ["rest", "M", "a,\"b"], rest: 0, shown_as: Map() }

fn cue_file(frames: List<Drawing>, rate: Rate) -> Text {
  var file = List<u8>()
  write(Performance { character: puppet, frames, fitted: [] }, rate, bytes => file.extend(bytes))
  file.utf8_lossy()
}

test "each row has a frame's number, its start to the nearest thousandth, and its drawing" {
  expect cue_file([0, 1, 1], Rate { frames: 24, seconds: 1 })
    == "frame,seconds,shape\n0,0.000,rest\n1,0.042,M\n2,0.083,M\n"
}

test "a drawing's name is quoted if CSV needs that" {
  expect cue_file([2], Rate { frames: 24, seconds: 1 }).lines()[1] == `0,0.000,"a,""b"`
}

test "a song that's too short for a frame has just the header" {
  expect cue_file([], Rate { frames: 24, seconds: 1 }) == "frame,seconds,shape\n"
}
