// Which lines count as one stack trace.
import server/scenarios
import ./grouping { Grouper, group, texts }
import ./scenes { counts, read_raw, send, start_daemon, with_machine }

// Checks that a trace is one record, apart from an ordinary line or another trace beside it.
fn expect_whole(trace: Str) {
  expect group("{trace}{trace}after\n") == [trace, trace, "after\n"]
  for after in ["after\n", "sold tea (2)\n"] {  // The second is nearly one of Go's calls.
    expect group("before\n{trace}{trace}{after}") == ["before\n", trace, trace, after]
  }
}

const java = """
  Exception in thread "main" java.lang.IllegalStateException: no stock
  \tat shop.Till.sell(Till.java:12)
  Caused by: java.io.IOException: closed
  \tat shop.Shelf.count(Shelf.java:40)
  \t... 3 more
  """

const python = """
  Traceback (most recent call last):
    File "shop.py", line 2, in <module>
      stock["tea"]
  KeyError: 'tea'

  During handling of the above exception, another exception occurred:

  Traceback (most recent call last):
    File "shop.py", line 4, in <module>
  ValueError: no stock
  """

const go = """
  panic: runtime error: invalid memory address or nil pointer dereference
  [signal SIGSEGV: segmentation violation code=0x1 addr=0x0 pc=0x1]

  goroutine 6 [running]:
  main.(*Shop).sell(0x0, 0x2)
  \t/shop/main.go:8 +0x1d
  created by main.main in goroutine 1
  \t/shop/main.go:12 +0x25
  exit status 2
  """

const rust = """
  thread 'main' panicked at src/main.rs:2:5:
  no stock
  stack backtrace:
     0: shop::main
               at ./src/main.rs:2:5
  note: Some details are omitted.
  """

// These are from Go 1.26, Node 22, Java 17 and Python 3.11, with fewer frames and shorter paths.
const samples: [Str] = [
  """
    panic: x

    goroutine 1 [running]:
    main.f(0x0?)
    \t/shop/a.go:2 +0x30
    ...102 frames elided...
    main.f(...)
    \t/shop/a.go:2
    exit status 2
    """,
  """
    SIGQUIT: quit
    PC=0x40816e m=0 sigcode=0

    goroutine 1 gp=0x25af0f241e0 m=0 mp=0x547f80 [running]:
    main.main()
    \t/shop/c.go:3 +0x25

    rax    0x0
    rflags 0x216
    """,
  """
    AssertionError [ERR_ASSERTION]: Expected values to be strictly equal:

    1 !== 2

        at Object.<anonymous> (/shop/a.js:1:19)
        at node:internal/main/run_main_module:36:49 \{
      code: 'ERR_ASSERTION',
      diff: 'simple'
    }
    """,
  """
    Exception in thread "main" java.lang.RuntimeException: a
    \tat A.main(A.java:1)
    \tSuppressed: java.lang.Error: s
    t
    \t\tat A.main(A.java:1)
    """,
  "  File \"/shop/b.py\", line 1\n    x = (\n        ^\nSyntaxError: '(' was never closed",
  """
    ValueError: b

    The above exception was the direct cause of the following exception:

    Traceback (most recent call last):
      File "/shop/a.py", line 1, in <module>
        raise KeyError("a") from ValueError("b")
    KeyError: 'a'
    """,
  """
      + Exception Group Traceback (most recent call last):
      |   File "/shop/d.py", line 1, in <module>
      | ExceptionGroup: g (1 sub-exception)
      +-+---------------- 1 ----------------
        | ValueError: 1
        +------------------------------------

    During handling of the above exception, another exception occurred:

    Traceback (most recent call last):
      File "/shop/d.py", line 2, in <module>
    KeyError: 2
    """,
]

test "the traces that real programs print stay whole" {
  expect_whole("{each([java, python, go, rust] + samples)}\n")
}

// Each is the start of a trace, up to its message's first line, and then the rest of that trace.
const around_messages: [(Str, Str)] = [
  ("thread 'main' panicked at src/main.rs:2:5:\nfirst\n", "stack backtrace:\n   0: rust_begin\n"),
  ("thread 'main' panicked at 'first', main.rs:2:5\n", "note: run with `RUST_BACKTRACE=1`\n"),
  ("panic: first\n", "\ngoroutine 1 [running]:\nmain.main()\n\t/shop/main.go:8 +0x1d\n"),
  ("Exception in thread \"main\" shop.Closed: first\n", "\tat shop.Till.sell(Till.java:12)\n"),
  ("java.io.IOException\n\tat f(F.java:1)\nCaused by: shop.Closed: first\n", "\tat g(G.java:1)\n"),
  ("TypeError: first\n", "    at sell (/shop/till.js:1:7)\n"),
  (
    "Traceback (most recent call last):\n  File \"shop.py\", line 2\nValueError: first\n",
    "\nThe above exception was the direct cause of the following exception:\n\n{python}\n",
  ),
]

test "a message of several lines stays in its trace" {
  (start, rest) = around_messages[each(0..around_messages.size)]
  message = each("second\n", "\nsecond\n  third\nf(x)\nnote: fourth\nfifth\n")
  expect_whole("{start}{message}{rest}")
}

test "Python's last message has as many lines as its `raise` shows" {
  (code, message) = each(
    (`raise ValueError('first\nsecond')`, "first\nsecond"),
    (`raise ValueError(f"first\n\n{detail}\nfourth")`, "first\n\n  third\nfourth"),
    ("raise ValueError('first\\nsecond')\n    ^^^^^", "first\nsecond"),
    (`raise ValueError('C:\\new')`, `C:\new`),
    (`int('first\nsecond')`, `invalid literal for int() with base 10: 'first\nsecond'`),
    ("raise Closed(f('a\\nb'))\n  File \"shop.py\", line 9, in f", "first"),
  )

  frames = "Traceback (most recent call last):\n  File \"shop.py\", line 2\n    {code}\n"
  expect_whole("{frames}ValueError: {message}\n")
}

test "the lines after a trace that doesn't resume are records of their own" {
  start = around_messages[each(0..around_messages.size)].0
  var grouper = Grouper()
  expect grouper.push("{start}sold\nerror\n here\n").is_empty()
  records = if each(true, false) { grouper.pause() } else { grouper.push("{go}\n") }
  expect texts(records) == [start, "sold\n", "error\n here\n"]
}

// The tests below put each language's parts together in any order.

table Message | text: Str {
  one_line    | "no stock\n"
  two_lines   | "no stock\nof tea\n"
  paragraphs  | "expected:\n\n1 !== 2\n\n"
}

table GoHeading | text: Str {
  panicked      | "panic: "
  overflowed    | "fatal error: "
  quit          | "SIGQUIT: quit\nPC="
  crashed       | "SIGSEGV: segmentation violation\nPC="
  http          | "2027/01/07 09:00:00 http: panic serving 127.0.0.1:39564: "
  http2         | "web: 09:00:00.123456 server.go:3411: http2: panic serving [::1]:39564: "
  undated       | "http: panic serving @: "
}

table GoPart | text: Str {
  call       | "main.(*Shop[...]).sell(\{0x1, 0x2}, ...)\n\t/shop/main.go:8 +0x1d\n"
  elided     | "...102 frames elided...\n"
  cut_off    | "...additional frames elided...\n"
  creator    | "created by main.main in goroutine 1\n\t/shop/main.go:12 +0x25\n"
  ancestor   | "[originating from goroutine 1]:\n"
  goroutine  | "\ngoroutine 2 [sleep]:\n"
  runtime    | "\nruntime stack:\n"
  registers  | "\nrax    0x0\nr8     0x1f\n"
}

test "any Go trace stays whole" (heading: GoHeading, message: Message, parts: List<GoPart>) {
  first = each(GoPart.goroutine, GoPart.runtime)
  expect_whole("{heading.text}{message.text}{first.text}{parts.map(each => each.text).join("")}")
}

table JavaLink | heading: Str    | indent: Str {
  cause        | "Caused by:"    | "\t"
  suppressed   | "\tSuppressed:" | "\t\t"
  inner_cause  | "\tCaused by:"  | "\t\t"
}

table JavaFrames | text: Str {
  own            | "at shop.Till.sell(Till.java:12)\n"
  inherited      | "... 3 more\n"
}

test "any Java trace stays whole" (first: Message, links: List<(JavaLink, Message, JavaFrames)>) {
  var trace = "java.io.IOException: {first.text}\t{JavaFrames.own.text}"
  for (link, message, frames) in links {
    trace.add("{link.heading} shop.Closed: {message.text}{link.indent}{frames.text}")
  }

  expect_whole(trace)
}

table NodePart  | text: Str {
  frame         | "\n    at sell (/shop/till.js:1:7)"
  shared_frames | "\n    ... 5 lines matching cause stack trace ...\n    at node:internal/main:36:49"
  emitted       | "\nEmitted 'error' event at:\n    at Timeout._onTimeout (/shop/a.js:1:100)"
  emitted_on    | "\nEmitted 'error' event on Socket instance at:\n    at emitErrorNT (node:net:1:8)"
}

test "any Node trace stays whole" (message: Message, first: NodePart, parts: List<NodePart>) {
  class = each("Error", "TypeError", "TypeError [ERR_INVALID_ARG_TYPE]")
  stack = ([first] + parts).map(each => each.text).join("")
  properties =
    each("", " \{\n  errno: -2\n}", " \{\n  [cause]: Error: b\n      at g \{\n    code: 1\n  }\n}")
  expect_whole("{class}: {message.text}{stack[1..]}{properties}\n")
}

test "Node's line about an error event begins a record, unless it follows a trace" {
  before = each("GET /a\n", "GET /a\n  from a proxy\n", "Error: a\n    at f \{\n  code: 1\n}\n")
  expect group("{before}Emitted 'error' event at:\n").size == 2
}

table PythonError | text: Str {
  raised          | "Traceback (most recent call last):\n  File \"a.py\", line 2, in f\nKeyError: 2\n"
  never_raised    | "ValueError: b\n"
  syntax          | "  File \"a.py\", line 1\n    x = (\n        ^\nSyntaxError: never closed\n"
  group           | "  + Exception Group Traceback (most recent call last):\n  | ExceptionGroup: g\n"
}

table PythonLink | text: Str {
  context        | "During handling of the above exception, another exception occurred:"
  cause          | "The above exception was the direct cause of the following exception:"
}

test "any Python trace stays whole" (first: PythonError, links: List<(PythonLink, PythonError)>) {
  var trace = "{first.text}"
  for (link, next) in links { trace.add("\n{link.text}\n\n{next.text}") }
  expect_whole(trace)
}

test "frames that no exception follows don't take the next line" {
  expect group("stack:\n  File \"a.py\", line 2, in f\nafter\n}\n").size == 3
}

// The tests below send a trace to a daemon, and search for it.

// Checks that a trace between two requests is one record, which a search for `error` prints.
fn expect_found_whole(trace: Str, error: Str) {
  with_machine(() => {
    _ = start_daemon()
    send("web", "GET /a\n{trace}GET /b\n")
    expect counts("web").received == 3 and read_raw("--match '{error}'") == trace.bytes
  })
}

const http_panic =
  "2027/01/07 09:00:00 http: panic serving 127.0.0.1:39564: assignment to entry in nil map\n"

test "a search for a panic in a Go handler prints its frames" with scenarios {
  frames = "goroutine 18 [running]:\nmain.sell(0x1)\n\t/shop/main.go:12 +0x2c\n"
  expect_found_whole("{http_panic}{frames}", "nil map")
}

test "a panic in a Go handler that has no frames is a record of its own" with scenarios {
  expect_found_whole(http_panic, "nil map")
}

test "a search for Node's unhandled error event prints all of its frames and properties"
    with scenarios {
  trace = """
    Error: connect ECONNREFUSED 127.0.0.1:1
        at TCPConnectWrap.afterConnect [as oncomplete] (node:net:1638:16)
    Emitted 'error' event {each("on Socket instance at:", "at:")}
        at emitErrorNT (node:internal/streams/destroy:170:8) \{
      code: 'ECONNREFUSED'
    }
    """
  expect_found_whole("{trace}\n", "connect ECONNREFUSED")
}
