// Writes a singer's cue file, which is CSV with a row for every frame.
import csv
import ./perform { Performance }
import ./timing { Microseconds, Rate }

pub fn write<E>(performance: Performance, rate: Rate, add: fn([u8]) fails E) {
  // The rows are the frames, in order, each with its own time and drawing. So the times don't
  // drift.
  claim before write_cue(_, frame, start, shape) {
    frame == write_cue.calls.size
      and timing.is_start_of(frame, start, rate)
      and shape == performance.character.drawings[performance.frames[frame]]
  } except [add]

  claim if succeeds { write_cue.calls.size == performance.frames.size } except [add]

  var writer = csv.Writer.for_programs(',', line_ending: :lf)
  writer.write_row(["frame", "seconds", "shape"])
  add(writer.take_text())
  for frame, drawing in performance.frames {
    write_cue(edit writer, frame, rate.start_of(frame), performance.character.drawings[drawing])
    add(writer.take_text())
  }
}

fn write_cue(edit writer: csv.Writer, frame: Size, start: Microseconds, shape: Str) {
  writer.write_cell("{frame}")
  writer.write_cell(timing.seconds_text(start))
  writer.write_cell(shape)
  writer.end_row()
}
