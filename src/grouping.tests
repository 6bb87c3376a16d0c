pub fn texts(records: [Record]) -> List<Text> { records.map(record => record.utf8_lossy()) }

pub fn group(input: Str, max_bytes: RecordLimit = max_record_bytes) -> List<Text> {
  var grouper = Grouper(max_bytes)
  records = grouper.push(input)
  texts(records + grouper.finish())
}

test group {
  ""               => []
  "a\nb\n"         => ["a\n", "b\n"]
  "a\n\nb"         => ["a\n", "\n", "b"]
  "a\r\n b\r\nc\n" => ["a\r\n b\r\n", "c\n"]
  " a\n\tb\n"      => [" a\n\tb\n"]
}

test "no more lines or bytes are held back than a message may have" {
  (start, rest) = ("panic: first\n", "goroutine 1 [running]:\n")
  longest = "{start}{"more\n".repeat(max_message_lines)}{rest}"
  expect group(longest) == [longest] and group(longest, 136) == [longest]
  expect group(longest, 135).size == max_message_lines + 2

  var grouper = Grouper()
  expect grouper.push("{start}{"more\n".repeat(max_message_lines + 1)}").size == 21
}

test "a pause ends a record, but never a line" {
  var grouper = Grouper()
  expect grouper.push("error\n at f\nhalf").is_empty()
  expect texts(grouper.pause()) == ["error\n at f\n"]
  expect grouper.push(" a line\n").is_empty()
  expect texts(grouper.pause()) == ["half a line\n"]
}

pub table Piece | text: Str {
  word          | "word"
  newline       | "\n"
  indent        | " "
  traceback     | "Traceback (most recent call last):\n"
  go_panic      | "panic: no\n"
  goroutine     | "goroutine 1 [running]:\n"
}

test "the records are the stream, however it arrives" (pieces: List<Piece>, limit: u8) {
  max_bytes = Int(limit) + 1
  var grouper = Grouper(max_bytes), records = List<Record>()
  for piece in pieces { records += grouper.push(piece.text) }
  records += grouper.finish()

  stream = pieces.map(piece => piece.text).join("")
  expect texts(records).join("") == stream
  expect texts(records) == group(stream, max_bytes)
  expect records.all(record => record.size >= 1)
  expect texts(records).all(text => text.trim_suffix("\n").size <= max_bytes)
}
