// Writes a singer's cue file, which is CSV with a row for every frame.
import csv
import ./perform { Performance }
import ./timing { Rate }

pub fn write<E>(performance: Performance, rate: Rate, add: fn([u8]) fails E) {
  var writer = csv.Writer.for_programs(',', line_ending: :lf)
  writer.write_row(["frame", "seconds", "shape"])
  add(writer.take_text())
  for frame, drawing in performance.frames {
    writer.write_cell("{frame}")
    writer.write_cell(timing.seconds_text(rate.start_of(frame)))
    writer.write_cell(performance.character.drawings[drawing])
    writer.end_row()
    add(writer.take_text())
  }
}
