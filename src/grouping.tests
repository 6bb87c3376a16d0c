fn texts(records: [Record]) -> List<Text> { records.map(record => record.utf8_lossy()) }

fn group(input: Str, max_bytes: RecordLimit = max_record_bytes) -> List<Text> {
  var grouper = Grouper(max_bytes)
  records = grouper.push(input)
  texts(records + grouper.finish())
}

test group {
  ""               => []
  "a\nb\n"         => ["a\n", "b\n"]
  "a\n\nb"         => ["a\n", "\n", "b"]
  "a\r\n b\r\nc\n" => ["a\r\n b\r\n", "c\n"]
  " a\n\tb\n"      => [" a\n\tb\n"]
}

const java = """
  Exception in thread "main" java.lang.IllegalStateException: no stock
  \tat shop.Till.sell(Till.java:12)
  Caused by: java.io.IOException: closed
  \tat shop.Shelf.count(Shelf.java:40)
  \t... 3 more
  """

const python = """
  Traceback (most recent call last):
    File "shop.py", line 2, in <module>
      stock["tea"]
  KeyError: 'tea'

  During handling of the above exception, another exception occurred:

  Traceback (most recent call last):
    File "shop.py", line 4, in <module>
  ValueError: no stock
  """

const go = """
  panic: runtime error: invalid memory address or nil pointer dereference
  [signal SIGSEGV: segmentation violation code=0x1 addr=0x0 pc=0x1]

  goroutine 6 [running]:
  main.(*Shop).sell(0x0, 0x2)
  \t/shop/main.go:8 +0x1d
  created by main.main in goroutine 1
  \t/shop/main.go:12 +0x25
  exit status 2
  """

const rust = """
  thread 'main' panicked at src/main.rs:2:5:
  no stock
  stack backtrace:
     0: shop::main
               at ./src/main.rs:2:5
  note: Some details are omitted.
  """

test "a stack trace is one record, apart from the lines and traces around it" {
  trace = "{each(java, python, go, rust)}\n"
  expect group("before\n{trace}{trace}sold tea (2)\n")
    == ["before\n", trace, trace, "sold tea (2)\n"]
}

// Each is the start of a trace, up to its message's first line, and then the rest of that trace.
const around_messages: [(Str, Str)] = [
  ("thread 'main' panicked at src/main.rs:2:5:\nfirst\n", "stack backtrace:\n   0: rust_begin\n"),
  ("thread 'main' panicked at 'first', main.rs:2:5\n", "note: run with `RUST_BACKTRACE=1`\n"),
  ("panic: first\n", "\ngoroutine 1 [running]:\nmain.main()\n\t/shop/main.go:8 +0x1d\n"),
  ("Exception in thread \"main\" shop.Closed: first\n", "\tat shop.Till.sell(Till.java:12)\n"),
  ("java.io.IOException\n\tat f(F.java:1)\nCaused by: shop.Closed: first\n", "\tat g(G.java:1)\n"),
  ("TypeError: first\n", "    at sell (/shop/till.js:1:7)\n"),
  (
    "Traceback (most recent call last):\n  File \"shop.py\", line 2\nValueError: first\n",
    "\nThe above exception was the direct cause of the following exception:\n\n{python}\n",
  ),
]

test "a message of several lines stays in its trace" {
  (start, rest) = around_messages[each(0..around_messages.size)]
  message = each("second\n", "\nsecond\n  third\nf(x)\nnote: fourth\nfifth\n")
  trace = "{start}{message}{rest}"
  expect group("before\n{trace}{trace}after\n") == ["before\n", trace, trace, "after\n"]
}

test "Python's last message has as many lines as its `raise` shows" {
  (code, message) = each(
    (`raise ValueError('first\nsecond')`, "first\nsecond"),
    (`raise ValueError(f"first\n\n{detail}\nfourth")`, "first\n\n  third\nfourth"),
    ("raise ValueError('first\\nsecond')\n    ^^^^^", "first\nsecond"),
    (`raise ValueError('C:\\new')`, `C:\new`),
    (`int('first\nsecond')`, `invalid literal for int() with base 10: 'first\nsecond'`),
    ("raise Closed(f('a\\nb'))\n  File \"shop.py\", line 9, in f", "first"),
  )

  frames = "Traceback (most recent call last):\n  File \"shop.py\", line 2\n    {code}\n"
  trace = "{frames}ValueError: {message}\n"
  expect group("{trace}{trace}after\n") == [trace, trace, "after\n"]
}

test "the lines after a trace that doesn't resume are records of their own" {
  start = around_messages[each(0..around_messages.size)].0
  var grouper = Grouper()
  expect grouper.push("{start}sold\nerror\n here\n").is_empty()
  records = if each(true, false) { grouper.pause() } else { grouper.push("{go}\n") }
  expect texts(records) == [start, "sold\n", "error\n here\n"]
}

test "no more lines or bytes are held back than a message may have" {
  (start, rest) = ("panic: first\n", "goroutine 1 [running]:\n")
  longest = "{start}{"more\n".repeat(max_message_lines)}{rest}"
  expect group(longest) == [longest] and group(longest, 136) == [longest]
  expect group(longest, 135).size == max_message_lines + 2

  var grouper = Grouper()
  expect grouper.push("{start}{"more\n".repeat(max_message_lines + 1)}").size == 21
}

test "a pause ends a record, but never a line" {
  var grouper = Grouper()
  expect grouper.push("error\n at f\nhalf").is_empty()
  expect texts(grouper.pause()) == ["error\n at f\n"]
  expect grouper.push(" a line\n").is_empty()
  expect texts(grouper.pause()) == ["half a line\n"]
}

test "a long trace is cut between lines, and only a line that's too long is cut within" {
  expect group("ab\n c\n d\n", 8) == ["ab\n c\n", " d\n"]
  expect group("a\n0123456789\n", 8) == ["a\n", "01234567", "89\n"]
  expect group("a\n01234567\n\n b\n", 8) == ["a\n", "01234567\n", "\n b\n"]
}

table Piece | text: Str {
  word      | "word"
  newline   | "\n"
  indent    | " "
  traceback | "Traceback (most recent call last):\n"
  go_panic  | "panic: no\n"
  goroutine | "goroutine 1 [running]:\n"
}

test "the records are the stream, however it arrives" (pieces: List<Piece>, limit: u8) {
  max_bytes = Int(limit) + 1
  var grouper = Grouper(max_bytes), records = List<Record>()
  for piece in pieces { records += grouper.push(piece.text) }
  records += grouper.finish()

  stream = pieces.map(piece => piece.text).join("")
  expect texts(records).join("") == stream
  expect texts(records) == group(stream, max_bytes)
  expect records.all(record => record.size >= 1)
  expect texts(records).all(text => text.trim_suffix("\n").size <= max_bytes)
}

// What happens to a writer between one byte and the next. After a lost connection, it sends a new
// Grouper all that wasn't returned in a record.
type Hitch = pause | reconnect
type Length = Int where 0 <= it <= 25
type Width = Int where 1 <= it <= 12

test "a reader is shown each line in full pieces, and no other line" (
  lines: List<(Piece, Length)>,
  hitches: List<(u8, Hitch)>,
  max_bytes: Width,
) {
  var stream = "", expected = ""
  for (start, length) in lines {
    text = "{start.text.trim_suffix("\n")}{"x".repeat(length)}"
    stream.add("{text}\n")
    expected.add("{text.bytes.chunks(max_bytes).map(piece => piece.utf8_lossy()).join("\n")}\n")
  }

  var grouper = Grouper(max_bytes), records = List<Record>(), sent = 0
  for (bytes, hitch) in hitches {
    input = stream.bytes[sent..].first_items(bytes)
    records += grouper.push(input)
    sent += input.size
    match hitch {
      :pause => records += grouper.pause()
      :reconnect => (grouper, sent) = (Grouper(max_bytes), records.sum(record => record.size))
    }
  }

  records += grouper.push(stream.bytes[sent..]) + grouper.finish()
  expect texts(records).map(text => "{text.trim_suffix("\n")}\n").join("") == expected
}
