import ./lines { time_bytes }
import ./samples { letter_bytes, noon }

fn packed(texts: [Str], after: Size = 0, now: Moment = noon, room: Int = 1 << 20) -> Packed {
  pack(texts.map(text => copy text.bytes), after, now, room)
}

test "a file is plain text" {
  expect packed(["tea\n", "error\n at f\n"], after: 41).bytes.utf8_lossy() == """
    2027-01-06T12:00:00.000000Z 42 3 8df3dd4c tea
    2027-01-06T12:00:00.000000Z 43 11 c90578d8 error
     at f

    """
}

test "packing stops once the room is used, but always takes one record" {
  expect packed(["a", "b", "c"], room: 1).records == 1
  expect packed(["a", "b", "c"], room: letter_bytes + 7).records == 2
}

test "any bytes read back" (text: List<u8>, after: u32) {
  bytes = pack([text + ['\n']], after, noon, 1).bytes
  entry = parse(bytes) else panic("it didn't parse")
  expect entry.text == text and entry.number == Int(after) + 1 and entry.size == bytes.size
}

test "the largest record reads back, with the largest number" {
  text = "x".repeat(max_record_bytes)
  expect parse(packed([text], after: (1 << 56) - 1).bytes)?.text.size == max_record_bytes
}

test "a change to any byte is noticed" {
  var bytes = packed(["error\n at f\n"]).bytes
  bytes[each(0..bytes.size)] ^= 1
  expect parse(bytes) is none
}

test "a right checksum doesn't make up for a missing time, or for too long a text" {
  (stamp, size) = each(("", 1), ("2027-01-06T12:00:00.000000Z", max_record_bytes + 1))
  (header, text) = ("{stamp} 1 {size} ", "x".repeat(size))
  expect parse("{header}{checksum(header, text).hex(8)} {text}\n") is none
}

test "wherever a write is cut off, just the whole records are sound" {
  first_size = packed(["tea\n"]).bytes.size
  bytes = packed(["tea\n", "error\n at f\n"]).bytes
  cut = each(0..=bytes.size)
  expect sound_part(bytes[..cut], 0)
    == if cut == bytes.size {
      LogFile { after: 0, records: 2, bytes: cut }
    } else if cut >= first_size {
      LogFile { after: 0, records: 1, bytes: first_size }
    } else {
      LogFile { after: 0 }
    }
}

test "older records that a power cut leaves in a file aren't sound" {
  expect sound_part(packed(["old\n"], after: 2).bytes, 7) == LogFile { after: 7 }
}

test "a hole in the last write is cut off, with the records of that write that follow it" {
  first = packed(["a"]).bytes
  var last_write = packed(["b", "c", "d"], after: 1, now: noon + 1s).bytes
  last_write[time_bytes + 2] = 0
  expect sound_part(first + last_write, 0) == LogFile { after: 0, records: 1, bytes: first.size }
}

test "damage to an earlier write doesn't cost the records after it" {
  var bytes = List<u8>()
  for n in 0..5 { bytes += packed(["tea"], after: n, now: noon + 1s * n).bytes }
  bytes[each(0..bytes.size / 5 * 2)] ^= 1
  expect sound_part(bytes + ['2', '0'], 0) == LogFile { after: 0, records: 5, bytes: bytes.size }
}
