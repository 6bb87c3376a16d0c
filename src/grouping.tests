fn texts(records: [Record]) -> List<Text> { records.map(record => record.utf8_lossy()) }

fn group(input: Str, max_bytes: RecordLimit = max_record_bytes) -> List<Text> {
  var grouper = Grouper(max_bytes)
  records = grouper.push(input)
  texts(records + grouper.finish())
}

test group {
  ""               => []
  "a\nb\n"         => ["a\n", "b\n"]
  "a\n\nb"         => ["a\n", "\n", "b"]
  "a\r\n b\r\nc\n" => ["a\r\n b\r\n", "c\n"]
  " a\n\tb\n"      => [" a\n\tb\n"]
}

const java = """
  Exception in thread "main" java.lang.IllegalStateException: no stock
  \tat shop.Till.sell(Till.java:12)
  Caused by: java.io.IOException: closed
  \tat shop.Shelf.count(Shelf.java:40)
  \t... 3 more
  """

const python = """
  Traceback (most recent call last):
    File "shop.py", line 2, in <module>
      stock["tea"]
  KeyError: 'tea'

  During handling of the above exception, another exception occurred:

  Traceback (most recent call last):
    File "shop.py", line 4, in <module>
  ValueError: no stock
  """

const go = """
  panic: runtime error: invalid memory address or nil pointer dereference
  [signal SIGSEGV: segmentation violation code=0x1 addr=0x0 pc=0x1]

  goroutine 6 [running]:
  main.(*Shop).sell(0x0, 0x2)
  \t/shop/main.go:8 +0x1d
  created by main.main in goroutine 1
  \t/shop/main.go:12 +0x25
  exit status 2
  """

const rust = """
  thread 'main' panicked at src/main.rs:2:5:
  no stock
  stack backtrace:
     0: shop::main
               at ./src/main.rs:2:5
  note: Some details are omitted.
  """

test "a stack trace is one record, apart from the lines and traces around it" {
  trace = "{each(java, python, go, rust)}\n"
  expect group("before\n{trace}{trace}sold tea (2)\n")
    == ["before\n", trace, trace, "sold tea (2)\n"]
}

test "a pause ends a record, but never a line" {
  var grouper = Grouper()
  expect grouper.push("error\n at f\nhalf").is_empty()
  expect texts(grouper.pause()) == ["error\n at f\n"]
  expect grouper.push(" a line\n").is_empty()
  expect texts(grouper.pause()) == ["half a line\n"]
}

test "a long trace is cut between lines, and only a line that's too long is cut within" {
  expect group("ab\n c\n d\n", 8) == ["ab\n c\n", " d\n"]
  expect group("a\n0123456789\n", 8) == ["a\n", "01234567", "89\n"]
}

table Piece | text: Str {
  word      | "word"
  newline   | "\n"
  indent    | " "
  traceback | "Traceback (most recent call last):\n"
  go_panic  | "panic: no\n"
}

test "the records are the stream, however it arrives" (pieces: List<Piece>, limit: u8) {
  max_bytes = Int(limit) + 1
  var grouper = Grouper(max_bytes), records = List<Record>()
  for piece in pieces { records += grouper.push(piece.text) }
  records += grouper.finish()

  stream = pieces.map(piece => piece.text).join("")
  expect texts(records).join("") == stream
  expect texts(records) == group(stream, max_bytes)
  expect records.all(record => 1 <= record.size <= max_bytes)
}
