// How records are written in a log file. Each is text that grep can search:
//
//     TIME NUMBER SIZE CHECKSUM TEXT
//
// TEXT has SIZE bytes, which may be several lines, and a newline follows it. The checksum covers
// all the rest, so that a record which was only partly written is never taken for a whole one.
part proofs/log_format

import crc
import time
import ./grouping { Record, max_record_bytes }
import ./history { LogFile }

const stamp_bytes = 27
const max_header_bytes = 80
pub const max_entry_bytes = max_header_bytes + max_record_bytes + 1

// A record as it was read from a file. `size` is all that it takes up there. Times have a fixed
// width, so they sort as text.
pub data Entry { time: [u8], number: Size, text: [u8], size: Size }

// Records that are ready to be added to a file.
pub data Packed { records: Size, bytes: List<u8> }

// The format, as the top of this file gives it.
spec fn header_of(stamp: [u8], number: Int, text: [u8]) -> [u8] {
  stamp + " " + signed_decimal(number) + " " + signed_decimal(text.size) + " "
}

spec fn entry_of(stamp: [u8], number: Int, text: [u8]) -> [u8] {
  header = header_of(stamp, number, text)
  header + hex_digits(crc.crc32c_of(crc.crc32c_of(0, header), text), 8) + " " + text + "\n"
}

spec fn hex_digits(value: Int, count: Int) -> [u8] {
  decreases count
  claim result.size == max(count, 0) and every digit in result { digit_of(digit) < 16 }

  if count <= 0 { return [] }
  hex_digits(value / 16, count - 1) + ["0123456789abcdef".bytes[value.floor_mod(16)]]
}

// A record's last newline isn't part of its text, since a reader adds one to every line.
spec fn text_of(record: [u8]) -> [u8] {
  if record.last() == '\n' { record[..record.size - 1] } else { record }
}

// The first `count` of `records`, numbered from `after + 1`.
spec fn entries_of(stamp: [u8], after: Int, records: [Record], count: Int) -> [u8] {
  decreases count

  if count <= 0 or count > records.size { return [] }
  entries_of(stamp, after, records, count - 1)
    + entry_of(stamp, after + count, text_of(records[count - 1]))
}

// How much of a file the records from position `from` on would take up.
pub spec fn bytes_from(records: [Record], after: Int, from: Int) -> Int {
  decreases records.size - from
  claim result >= 0

  if from < 0 or from >= records.size { return 0 }
  entry_of([0; stamp_bytes], after + from + 1, text_of(records[from])).size
    + bytes_from(records, after, from + 1)
}

pub fn stamp_of(now: Moment) -> Text {
  claim result.size == stamp_bytes and not result.has(' ')

  time.Timestamp.of(now).format_fixed(6)
}

// Packs the first of `records`, numbered from `after + 1`, until they take up `room` or more.
pub fn pack(records: [Record], after: Size, now: Moment, room: Int) -> Packed {
  require records.size > 0 and room > 0
  claim 1 <= result.records <= records.size
  claim result.bytes == entries_of(stamp_of(now), after, records, result.records)

  stamp = stamp_of(now)
  var bytes = List<u8>(), count = 0
  while count < records.size and bytes.size < room {
    text = records[count].strip_suffix("\n") else records[count]
    count += 1
    header = "{stamp} {after + count} {text.size} "
    sum = checksum(header, text).hex(8)
    prove sum.bytes == hex_digits(crc.crc32c_of(crc.crc32c_of(0, header), text), 8)
    bytes.extend(header)
    bytes.extend(sum)
    bytes.push(' ')
    bytes.extend(text)
    bytes.push('\n')
  }

  Packed { records: count, bytes }
}

// `records` don't fit in `room`. Returns how many of the first have to go, so that the rest do.
pub fn overflow(records: [Record], after: Size, room: Int) -> Size {
  require records.size > 0
  claim 1 <= result <= records.size
  claim result == 1 or bytes_from(records, after, result - 1) > room

  var count = records.size, bytes = 0
  while count > 1 {
    bytes += entry_bytes(records[count - 1], after + count)
    if bytes > room { break }
    count -= 1
  }

  count
}

fn entry_bytes(record: [u8], number: Int) -> Int {
  claim result == entry_of([0; stamp_bytes], number, text_of(record)).size

  text = record.strip_suffix("\n") else record
  stamp_bytes + " {number} {text.size} checksum \n".size + text.size
}

// Returns the record that `bytes` begin with, or none if that isn't a whole and undamaged one.
pub fn parse(bytes: [u8]) -> Entry? {
  claim if result is some(entry) { 0 < entry.size <= bytes.size and not entry.time.is_empty() }

  head = bytes.first_items(max_header_bytes)
  (stamp, some(from_number)) = head.cut(' ') else return none
  (number, some(from_size)) = from_number.cut(' ') else return none
  (size, some(from_sum)) = from_size.cut(' ') else return none
  (sum, some(from_text)) = from_sum.cut(' ') else return none

  text_size = try size.parse_digits(10)
  if stamp.size != stamp_bytes or text_size > max_record_bytes { return none }
  start = head.size - from_text.size
  end = start + text_size
  if bytes.get(end) != '\n' { return none }

  text = bytes[start..end]
  if sum.parse_digits(16) != checksum(head[..head.size - from_sum.size], text) { return none }
  Entry { time: stamp, number: try Size.of(try number.parse_digits(10)), text, size: end + 1 }
}

// `bytes` don't begin with a record. Returns how far on the next line begins.
fn skip_damage(bytes: [u8]) -> Size { min(bytes.find_or_end('\n') + 1, bytes.size) }

// `bytes` begin with damage, which follows record number `after`. Returns how far on the next
// record could begin, which is within the line if the damage took a newline. It looks about `reach`
// ahead.
pub fn skip_to_record(bytes: [u8], after: Size, reach: Size) -> Size {
  line_bytes = skip_damage(bytes)
  for at in 1..line_bytes {
    entry = parse(bytes[at..]) else {
      if at >= reach { return at }
      continue
    }

    // The damaged record may quote a log file, but then that number won't fit between its
    // neighbors'.
    if entry.number <= after + 1 { continue }
    if first_number(bytes[at + entry.size..]) is some(next) and next <= entry.number { continue }
    return at
  }

  line_bytes
}

// Returns the number of the first record that begins a line.
fn first_number(bytes: [u8]) -> Size? {
  var at = 0
  while at < bytes.size {
    if parse(bytes[at..]) is some(entry) { return entry.number }
    at += skip_damage(bytes[at..])
  }

  none
}

fn checksum(header: [u8], text: [u8]) -> Int { crc.crc32c(crc.crc32c(0, header), text) }

// Where a run of records ends, and the number of its last.
pub spec data RunEnd { bytes: Int, last: Int }

// The whole, undamaged records that follow each other from byte `at`, numbered from `after + 1`.
pub spec fn whole_run(contents: [u8], at: Int, after: Int) -> RunEnd {
  decreases contents.size - at

  if 0 <= at < contents.size
      and parse(contents[at..]) is some(entry)
      and entry.number == after + 1 {
    whole_run(contents, at + entry.size, after + 1)
  } else {
    RunEnd { bytes: at, last: after }
  }
}

// Returns the part of a source's newest file to keep. What follows is an interrupted write.
//
// A power cut can leave holes in the last write, whose records all have one time. So if records of
// two times follow some damage, it's older than that write. Cutting there would destroy confirmed
// records, so it stays for readers to report.
pub fn sound_part(contents: [u8], after: Size) -> LogFile {
  claim result.after == after and result.bytes <= contents.size

  // It has all the whole, undamaged records that the file begins with.
  spec whole = whole_run(contents, 0, after)
  claim result.bytes >= whole.bytes and result.last() >= whole.last

  var sound = LogFile { after }, last = after, at = 0
  var time_after_damage: [u8]? = none
  while at < contents.size {
    invariant sound.after == after and sound.bytes <= at and sound.last() <= last <= after + at
    invariant (whole.bytes <= sound.bytes and whole.last <= sound.last())
      or (at == sound.bytes and last == sound.last() and whole_run(contents, at, last) == whole)

    entry = parse(contents[at..]) else {
      at += skip_damage(contents[at..])
      continue
    }

    // Records from elsewhere are damage too. No more can be missing than there were bytes for.
    is_in_place = last < entry.number <= after + at + 1
    is_next = at == sound.bytes and entry.number == last + 1
    at += entry.size
    if not is_in_place { continue }

    last = entry.number
    if is_next or (time_after_damage is some(earlier) and earlier != entry.time) {
      sound = LogFile { after, records: last - after, bytes: at }
      time_after_damage = none
    } else {
      time_after_damage = entry.time
    }
  }

  sound
}

// Returns where the last of `file`'s records that's still whole ends, wherever damage has moved it.
pub fn end_of_records(contents: [u8], file: LogFile) -> Size {
  var end = 0, last = file.after, at = 0
  while at < contents.size and last < file.last() {
    entry = parse(contents[at..]) else {
      at += skip_to_record(contents[at..], last, contents.size)
      continue
    }

    at += entry.size
    if last < entry.number <= file.last() { (end, last) = (at, entry.number) }
  }

  end
}

// The least that a trim can take, which is the file's first record. If that or the second is
// damaged, this allows for the whole file.
pub spec fn least_trim(contents: [u8], file: LogFile) -> Int {
  first = parse(contents) else return contents.size
  second = parse(contents[first.size..]) else return contents.size
  if second.number == file.after + 2 and file.records >= 2 { first.size } else { contents.size }
}

// Returns the end of `file` that's left once as many records are dropped as fit in `max_bytes`, and
// at least one. Returns none if that leaves no record.
pub fn rest_after_trim(contents: [u8], file: LogFile, max_bytes: Size) -> LogFile? {
  claim contents.size - (result?.bytes else 0) <= max(max_bytes, least_trim(contents, file))

  // What's left begins with a whole record, and the books are told its number.
  claim if result is some(rest) {
    rest.bytes <= contents.size
      and rest.last() == file.last()
      and parse(contents[contents.size - rest.bytes..]) is some(first)
      and first.number == rest.after + 1
  }

  var rest: LogFile? = none, at = 0
  while at < contents.size and (at <= max_bytes or rest is none) {
    invariant if rest is some(kept) {
      contents.size - kept.bytes <= max(max_bytes, least_trim(contents, file))
    } else {
      at == 0 or least_trim(contents, file) == contents.size or at == least_trim(contents, file)
    }

    entry = parse(contents[at..]) else {
      at += skip_damage(contents[at..])
      continue
    }

    if file.after + 1 < entry.number <= file.last() {
      after = entry.number - 1
      rest = LogFile { after, records: file.last() - after, bytes: contents.size - at }
    }

    at += entry.size
  }

  rest
}
