// Readings, spells and blocks, as the CSV that people give to the command and get from it.
import csv
import time
import ./block_files
import ./blocks { Reading, Value }
import ./bounds { Bounds }
import ./catalogs { Entry }
import ./periods
import ./spells { Rule, Spell }

pub const header: List<Text> = ["sensor", "time", "value"]
pub const spell_header: List<Text> = ["sensor", "start", "end", "length", "low", "high"]
pub const block_header: List<Text> = ["sensor", "month", "file", "low", "high"]

pub data Row { sensor: Text, reading: Reading }

pub table Mistake | message: Str {
  not_utf8        | "it isn't UTF-8"
  bad_cells       | "expected sensor,time,value"
  bad_sensor      | "a sensor's name can't be empty or have control characters"
  bad_time        | "expected a time such as 2024-07-01T14:00:00Z"
  bad_value       | "expected a number with at most 6 decimal places, within 9 trillion of zero"
}

// Returns none for a blank line or the header, which may come anywhere so that files can be joined.
pub fn parse(line: [u8]) -> Row? {
  text = line.utf8() else fail Mistake.not_utf8
  if text.is_blank() { return none }

  // Strict CSV has no spaces around quotes. Few lines do, so those are only removed on failure.
  parse_strict(text) catch Mistake.bad_cells {
    parse_strict(csv.repair(text, ',', csv.Leniency { trim_around_quotes: true }))
  }
}

fn parse_strict(text: Str) -> Row? {
  var reader = csv.reader(text, ',')
  _ = reader.next() catch _ { fail Mistake.bad_cells }
  [name, moment, number] = reader.row else fail Mistake.bad_cells
  if every at, title in header { reader.row[at].trim() == title } { return none }

  sensor = name.trim()
  if not blocks.is_sensor_name(sensor) { fail Mistake.bad_sensor }
  reading = Reading {
    time: time.parse(moment.trim()) else fail Mistake.bad_time,
    value: Value.read(number.trim()) else fail Mistake.bad_value,
  }

  Row { sensor, reading }
}

pub fn time_text(moment: Moment) -> Text { time.Timestamp.of(moment).text() }

pub fn value_text(value: Value) -> Text { value.text().without_trailing_zeros() }

pub fn line(cells: [Text]) -> Text {
  var writer = csv.Writer.for_programs(',', line_ending: :lf)
  writer.write_row(cells)
  writer.take_text()
}

// Returns a line for each reading, which `parse` reads back.
pub fn lines(sensor: Str, readings: [Reading]) -> Text {
  var writer = csv.Writer.for_programs(',', line_ending: :lf)
  for reading in readings {
    writer.write_cell(sensor)
    writer.write_cell(time_text(reading.time))
    writer.write_cell(value_text(reading.value))
    writer.end_row()
  }

  writer.take_text()
}

pub fn spell_line(spell: Spell, rule: Rule) -> Text {
  (start, end) = (spell_time_text(spell.start, rule), spell_time_text(spell.end, rule))
  length = "{spell.length(rule)}"
  line([spell.sensor, start, end, length, value_text(spell.low), value_text(spell.high)])
}

fn spell_time_text(moment: Moment, rule: Rule) -> Text {
  match rule {
    :within(_) => time_text(moment)
    :days(offset) => periods.day_text(periods.day_of(moment, offset))
  }
}

// The bounds are blank for a block with no usable summary.
pub fn block_line(entry: Entry, summary: Bounds?) -> Text {
  low = summary.map(known => value_text(known.low)) else ""
  high = summary.map(known => value_text(known.high)) else ""
  file = block_files.block_name(entry.version.number)
  line([entry.key.sensor, "{entry.key.month}", file, low, high])
}
