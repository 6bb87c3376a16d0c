import ./grouping { Grouper }

// Checks that a trace is one record, apart from an ordinary line or another trace beside it.
fn expect_whole(trace: Str) {
  var grouper = Grouper()
  records = grouper.push("before\n{trace}{trace}after\n") + grouper.finish()
  expect records.map(record => record.utf8_lossy()) == ["before\n", trace, trace, "after\n"]
}

// These are from Go 1.26, Node 22, Java 17 and Python 3.11, with fewer frames and shorter paths.
const samples: [Str] = [
  """
    panic: x

    goroutine 1 [running]:
    main.f(0x0?)
    \t/shop/a.go:2 +0x30
    ...102 frames elided...
    main.f(...)
    \t/shop/a.go:2
    exit status 2
    """,
  """
    SIGQUIT: quit
    PC=0x40816e m=0 sigcode=0

    goroutine 1 gp=0x25af0f241e0 m=0 mp=0x547f80 [running]:
    main.main()
    \t/shop/c.go:3 +0x25

    rax    0x0
    rflags 0x216
    """,
  """
    AssertionError [ERR_ASSERTION]: Expected values to be strictly equal:

    1 !== 2

        at Object.<anonymous> (/shop/a.js:1:19)
        at node:internal/main/run_main_module:36:49 \{
      code: 'ERR_ASSERTION',
      diff: 'simple'
    }
    """,
  """
    Exception in thread "main" java.lang.RuntimeException: a
    \tat A.main(A.java:1)
    \tSuppressed: java.lang.Error: s
    t
    \t\tat A.main(A.java:1)
    """,
  "  File \"/shop/b.py\", line 1\n    x = (\n        ^\nSyntaxError: '(' was never closed",
  """
    ValueError: b

    The above exception was the direct cause of the following exception:

    Traceback (most recent call last):
      File "/shop/a.py", line 1, in <module>
        raise KeyError("a") from ValueError("b")
    KeyError: 'a'
    """,
  """
      + Exception Group Traceback (most recent call last):
      |   File "/shop/d.py", line 1, in <module>
      | ExceptionGroup: g (1 sub-exception)
      +-+---------------- 1 ----------------
        | ValueError: 1
        +------------------------------------

    During handling of the above exception, another exception occurred:

    Traceback (most recent call last):
      File "/shop/d.py", line 2, in <module>
    KeyError: 2
    """,
]

test "the traces that real programs print stay whole" {
  expect_whole("{samples[each(0..samples.size)]}\n")
}

// The tests below put each language's parts together in any order.

table Message | text: Str {
  one_line    | "no stock\n"
  two_lines   | "no stock\nof tea\n"
  paragraphs  | "expected:\n\n1 !== 2\n\n"
}

table GoHeading | text: Str {
  panicked      | "panic: "
  overflowed    | "fatal error: "
  quit          | "SIGQUIT: quit\nPC="
  crashed       | "SIGSEGV: segmentation violation\nPC="
  http          | "2027/01/07 09:00:00 http: panic serving 127.0.0.1:39564: "
  http2         | "web: 09:00:00.123456 server.go:3411: http2: panic serving [::1]:39564: "
  undated       | "http: panic serving @: "
}

table GoPart | text: Str {
  call       | "main.(*Shop[...]).sell(\{0x1, 0x2}, ...)\n\t/shop/main.go:8 +0x1d\n"
  elided     | "...102 frames elided...\n"
  cut_off    | "...additional frames elided...\n"
  creator    | "created by main.main in goroutine 1\n\t/shop/main.go:12 +0x25\n"
  ancestor   | "[originating from goroutine 1]:\n"
  goroutine  | "\ngoroutine 2 [sleep]:\n"
  runtime    | "\nruntime stack:\n"
  registers  | "\nrax    0x0\nr8     0x1f\n"
}

test "any Go trace stays whole" (heading: GoHeading, message: Message, parts: List<GoPart>) {
  first = each(GoPart.goroutine, GoPart.runtime)
  expect_whole("{heading.text}{message.text}{first.text}{parts.map(each => each.text).join("")}")
}

table JavaLink | heading: Str    | indent: Str {
  cause        | "Caused by:"    | "\t"
  suppressed   | "\tSuppressed:" | "\t\t"
  inner_cause  | "\tCaused by:"  | "\t\t"
}

table JavaFrames | text: Str {
  own            | "at shop.Till.sell(Till.java:12)\n"
  inherited      | "... 3 more\n"
}

test "any Java trace stays whole" (first: Message, links: List<(JavaLink, Message, JavaFrames)>) {
  var trace = "java.io.IOException: {first.text}\t{JavaFrames.own.text}"
  for (link, message, frames) in links {
    trace.add("{link.heading} shop.Closed: {message.text}{link.indent}{frames.text}")
  }

  expect_whole(trace)
}

table NodePart  | text: Str {
  frame         | "\n    at sell (/shop/till.js:1:7)"
  shared_frames | "\n    ... 5 lines matching cause stack trace ...\n    at node:internal/main:36:49"
  emitted       | "\nEmitted 'error' event at:\n    at Timeout._onTimeout (/shop/a.js:1:100)"
  emitted_on    | "\nEmitted 'error' event on Socket instance at:\n    at emitErrorNT (node:net:1:8)"
}

test "any Node trace stays whole" (message: Message, first: NodePart, parts: List<NodePart>) {
  class = each("Error", "TypeError", "TypeError [ERR_INVALID_ARG_TYPE]")
  stack = ([first] + parts).map(each => each.text).join("")
  properties =
    each("", " \{\n  errno: -2\n}", " \{\n  [cause]: Error: b\n      at g \{\n    code: 1\n  }\n}")
  expect_whole("{class}: {message.text}{stack[1..]}{properties}\n")
}

test "Node's line about an error event begins a record, unless it follows a trace" {
  var grouper = Grouper()
  before = each("GET /a\n", "GET /a\n  from a proxy\n", "Error: a\n    at f \{\n  code: 1\n}\n")
  records = grouper.push("{before}Emitted 'error' event at:\n") + grouper.finish()
  expect records.size == 2
}

table PythonError | text: Str {
  raised          | "Traceback (most recent call last):\n  File \"a.py\", line 2, in f\nKeyError: 2\n"
  never_raised    | "ValueError: b\n"
  syntax          | "  File \"a.py\", line 1\n    x = (\n        ^\nSyntaxError: never closed\n"
  group           | "  + Exception Group Traceback (most recent call last):\n  | ExceptionGroup: g\n"
}

table PythonLink | text: Str {
  context        | "During handling of the above exception, another exception occurred:"
  cause          | "The above exception was the direct cause of the following exception:"
}

test "any Python trace stays whole" (first: PythonError, links: List<(PythonLink, PythonError)>) {
  var trace = "{first.text}"
  for (link, next) in links { trace.add("\n{link.text}\n\n{next.text}") }
  expect_whole(trace)
}

test "frames that no exception follows don't take the next line" {
  var grouper = Grouper()
  records = grouper.push("stack:\n  File \"a.py\", line 2, in f\nafter\n}\n") + grouper.finish()
  expect records.size == 3
}
