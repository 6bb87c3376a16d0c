// The proof that what `pack` writes is what `parse` reads back.
part of log_format

// `file` begins with what `pack` made. Where the records before position `at` end, `parse` finds
// that one, with its time, its number and its text, and says where the next begins.
pub proof fn packed_records_read_back(
  file: [u8],
  records: [Record],
  after: Size,
  now: Moment,
  room: Int,
  at: Size,
) {
  require records.size > 0 and room > 0 and grouping.are_storable(records)
  require after + records.size <= 1 << 56

  spec packed = pack(records, after, now, room)

  require packed.bytes.is_prefix_of(file) and at < packed.records

  spec start = entries_of(stamp_of(now), after, records, at).size
  claim start < file.size
    and parse(file[start..]) is some(entry)
    and entry.time == stamp_of(now).bytes
    and entry.number == after + at + 1
    and entry.text == text_of(records[at])
    and start + entry.size == entries_of(stamp_of(now), after, records, at + 1).size

  entries_grow(stamp_of(now), after, records, at + 1, packed.records)
  entry_reads_back(file[start..], stamp_of(now), after + at + 1, text_of(records[at]))
}

proof fn entries_grow(stamp: [u8], after: Int, records: [Record], few: Int, many: Int) {
  require 0 <= few <= many <= records.size
  decreases many
  claim entries_of(stamp, after, records, few).is_prefix_of(entries_of(stamp, after, records, many))

  if few < many { entries_grow(stamp, after, records, few, many - 1) }
}

// What `pack` makes of the first `count` records takes up as much as `bytes_from` says.
pub proof fn packed_bytes(records: [Record], after: Int, now: Moment, count: Int) {
  require 0 <= count <= records.size
  decreases count
  claim entries_of(stamp_of(now), after, records, count).size
    == bytes_from(records, after, 0) - bytes_from(records, after, count)

  if count > 0 { packed_bytes(records, after, now, count - 1) }
}

// Whatever follows a record, `parse` returns its time, its number, its text and where it ends.
proof fn entry_reads_back(bytes: [u8], stamp: [u8], number: Size, text: [u8]) {
  require stamp.size == stamp_bytes and not stamp.has(' ') and text.size <= max_record_bytes
  require entry_of(stamp, number, text).is_prefix_of(bytes)
  claim parse(bytes) is some(entry)
    and entry.time == stamp
    and entry.number == number
    and entry.text == text
    and entry.size == entry_of(stamp, number, text).size

  number_reads_back(number, 0)
  number_reads_back(text.size, 0)
  header = header_of(stamp, number, text)
  sum = hex_digits(crc.crc32c_of(crc.crc32c_of(0, header), text), 8)
  hex_reads_back(crc.crc32c_of(crc.crc32c_of(0, header), text), 8)
  head = bytes.first_items(max_header_bytes)
  start = header.size + 9
  from_text = head[start..]
  from_sum = sum + " " + from_text
  from_size = signed_decimal(text.size) + " " + from_sum
  from_number = signed_decimal(number) + " " + from_size
  prove head == stamp + " " + from_number
  cuts_after(stamp, from_number)
  cuts_after(signed_decimal(number), from_size)
  cuts_after(signed_decimal(text.size), from_sum)
  cuts_after(sum, from_text)
  prove head[..head.size - from_sum.size] == header
  prove bytes[start..start + text.size] == text and bytes[start + text.size] == '\n'
}

proof fn cuts_after(field: [u8], rest: [u8]) {
  require not field.has(' ')
  claim (field + " " + rest).cut(' ') == (field, some(rest))
}

proof fn hex_reads_back(value: Int, count: Int) {
  require count >= 0 and 0 <= value < 16.power(count)
  decreases count
  claim value_of_digits(hex_digits(value, count), 16) == value

  if count > 0 { hex_reads_back(value / 16, count - 1) }
}
