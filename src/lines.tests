// Helpers that take apart the lines that a reader is shown.
import time

// How much of a record's line is its time and the space after that.
pub const time_bytes = "2027-01-06T12:00:00.000000Z ".size

// Returns the lines that `read` printed, without their times.
pub fn untimed(output: Str) -> List<Text> {
  output.lines().map(line => if line.starts_with("-- ") { line } else { line[time_bytes..] })
}

pub type Fate = shown(text: Text) | dropped | unreadable

// What a line says became of the records from number `first` to number `last`. A notice has no
// time.
pub data Line { name: Text, first: Int, last: Int, time: Moment?, fate: Fate }

// Each line has to be a whole record, or a notice of gone records in just the right words.
pub fn parse_lines(output: [u8]) -> List<Line> {
  output.utf8_lossy().lines().map(line => {
    parsed = if line.starts_with("-- ") { parse_notice(line) } else { parse_record(line) }
    parsed else panic("it's neither a record nor a notice: {line}")
  })
}

fn parse_record(line: Str) -> Line? {
  (label, some(text)) = line.cut_text(" | ") else return none
  [stamp, name, digits] = label.words().list() else return none
  number = try digits.to_int()
  expect line[time_bytes..] == "{name} {number} | {text}"
  Line { name, first: number, last: number, time: try time.parse(stamp), fate: :shown(text) }
}

fn parse_notice(line: Str) -> Line? {
  [_, source, _, _, loss, from, _, to] = line.words().list() else return none
  name = source.trim_suffix(":")
  (first, last) = (try from.trim_prefix("(").to_int(), try to.trim_suffix(")").to_int())
  count = if first == last { "1 record" } else { "{last - first + 1} records" }
  expect first <= last and line == "-- {name}: {count} {loss} ({first} to {last})"
  fate: Fate = match loss {
    "dropped" => :dropped
    "unreadable" => :unreadable
    else => return none
  }

  Line { name, first, last, time: none, fate }
}

// Returns the fate of each of a source's records after the first `seen`. All of `lines` have to be
// that source's, and each has to go on from the one before it.
pub fn fates(lines: [Line], name: Str, seen: Int = 0) -> List<Fate> {
  var found = List<Fate>()
  for line in lines {
    expect line.name == name and line.first == seen + found.size + 1
    found.grow_by(line.last - line.first + 1, line.fate)
  }

  found
}
