// The mouthcues command: reads the animator's files, and saves each singer's.
import cli
import file_changes { SaveBatch, SaveOptions }
import io
import system
import ./beat
import ./carry { Rules }
import ./cast
import ./cues
import ./fit { Hold }
import ./mouths
import ./perform { Performance, Style }
import ./review { Review }
import ./song { Song }
import ./song_file
import ./source { Problem }
import ./timing { Rate }
import ./words { Words }

// Expands timed Korean lyrics into mouth cues for each singer.
data Options {
  song: cli.File,
  mouths: cli.File,                             // the mouth shape for each Korean letter
  cast: cli.File,                               // the characters, and the shapes that each has
  rules: cli.File?,                             // how endings are carried into the next syllable
  words: cli.File?,                             // how English words, and any Korean ones, are sung
  out: cli.File,                                // the folder to write to
  fps: Rate = Rate { frames: 24, seconds: 1 },  // frames a second, such as 25 or 29.97
  hold: Hold = 2,                               // how many frames a consonant or a glide lasts
  anticipate: Bool,                             // make each opening just before its note
}

Options is cli.Cli { song as "SONG", out as "-o --out DIR", fps as "--fps RATE" }

table Fault  | exit_code: u8 {
  mistake    | 1
  cannot_run | 2
  not_saved  | 3
}

data Failure { fault: Fault, message: Text }

// Others may read a new file, as far as the umask allows.
const ordinary_file = SaveOptions { mode: 0o666 }

// Only `save` changes any file.
claim never uses files except [files.read, save]
claim never uses save except [run]

fn main() -> u8 {
  options = cli.read<Options>("mouthcues", reject_repeats: true) catch e { return cli.report(e) }
  run(options) catch failure {
    message = system.unquoted_line(failure.message)
    return io.report(failure.fault.exit_code, "mouthcues: {message}")
  }

  0
}

fn run(options: Options) {
  // Nothing is saved until every singer's frames have been worked out.
  claim before file_changes.save_many(_) { perform.by_cast returned _ }

  // What's saved is what was worked out, at the rate and the hold that were asked for.
  claim before save(saved, _, saved_style, _) {
    saved_style.rate == options.fps
      and saved_style.hold == options.hold
      and any perform.by_cast(_, _, used_style) returned worked_out {
        identical(used_style, saved_style)
          and if options.anticipate {
            beat.are_anticipated(saved, worked_out)
          } else {
            identical(worked_out, saved)
          }
      }
  }

  // Whether or not openings move, every frame has an owned drawing, and a silent mouth rests.
  claim before save(saved, saved_song, saved_style, _) {
    every performance in saved {
      performance.owns_every_frame(saved_song, saved_style.rate)
        and performance.rests_when_silent(saved_song, saved_style.rate)
    }
  }

  // A mistake in a file leaves the output as it was.
  claim if fails Failure { fault: :mistake, .. } { save never called }

  word_list = if options.words is some(file) {
    load(file, text => words.read(text))
  } else {
    Words.empty()
  }

  lyrics = load(options.song, text => song_file.read(text, word_list))
  characters = load(options.cast, text => cast.read(text))
  style = Style {
    table: load(options.mouths, text => mouths.read(text)),
    rules: if options.rules is some(file) {
      load(file, text => carry.read(text))
    } else {
      Rules.empty()
    },
    rate: options.fps,
    hold: options.hold,
  }

  var performances = perform.by_cast(lyrics, characters, style) catch problem {
    fail mistake_in(options.song, problem)
  }

  if options.anticipate {
    spec shared = performances
    performances = beat.anticipate(performances)
    prove every i, moved in performances {
      moved.owns_every_frame(lyrics, style.rate) and moved.rests_when_silent(lyrics, style.rate)
    } by {
      beat.keeps_promises(moved, shared[i], lyrics, style)
    }
  }

  save(performances, lyrics, style, options) catch io.Error(e) {
    fail Failure { fault: :not_saved, message: "not every file was saved: {e.unquoted()}" }
  }

  for performance in performances {
    Console.print("{performance.character.name}: {Review(performance, style).summary()}")
  }
}

fn load<T: Owned>(file: cli.File, read: fn(Str) -> T fails Problem) -> T {
  text = io.read_text(file.path()) catch e {
    fail Failure { fault: :cannot_run, message: "{e.unquoted()}" }
  }

  read(text) catch problem { fail mistake_in(file, problem) }
}

fn mistake_in(file: cli.File, problem: Problem) -> Failure {
  line = if problem.line_number is some(number) { ":{number}" } else { "" }
  Failure { fault: :mistake, message: "{file.text()}{line}: {problem.message}" }
}

fn save(performances: [Performance], lyrics: Song, style: Style, options: Options) {
  claim never fails Failure { fault: :mistake, .. }

  // A file is only ever replaced whole, and none is removed.
  claim never uses files except [
    files.read,
    io.Folder.open_or_create,
    io.Folder.lock,
    file_changes.save_many,
    SaveBatch.stage,
  ]

  // Each singer's cues are written in turn, at the rate that they were worked out for.
  claim before cues.write(performance, rate, _) {
    rate == style.rate and identical(performance, performances[cues.write.calls.size])
  }

  claim if succeeds { cues.write.calls.size == performances.size }

  out = options.out.path()
  for performance in performances {
    refuse_to_replace_input("{out}/{cues_name(performance)}", options)
    refuse_to_replace_input("{out}/{review_name(performance)}", options)
  }

  // With the lock, two runs at once can't leave some singers from one and some from the other.
  folder = io.Folder.open_or_create(out)
  _lock = folder.lock()

  // A batch's files are all written before any is put in place, in case the disk fills up.
  file_changes.save_many(
    batch => for performance in performances {
      batch.stage(folder, cues_name(performance), ordinary_file, add => {
        cues.write(performance, style.rate, add)
      })

      sheet = Review(performance, style).sheet(lyrics)
      batch.stage(folder, review_name(performance), ordinary_file, add => add(sheet))
    }
  )
}

fn cues_name(performance: Performance) -> Text { "{performance.character.name}.cues.csv" }
fn review_name(performance: Performance) -> Text { "{performance.character.name}.review.txt" }

fn refuse_to_replace_input(output: Path, options: Options) {
  var inputs: List<cli.File> = [options.song, options.mouths, options.cast]
  if options.rules is some(file) { inputs.push(file) }
  if options.words is some(file) { inputs.push(file) }
  for input in inputs {
    if io.is_same_file(input.path(), output) {
      fail Failure { fault: :cannot_run, message: "{input.text()} would be replaced by the output" }
    }
  }
}
