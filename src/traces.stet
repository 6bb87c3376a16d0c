// Decides whether a line continues the record before it, as the lines of a stack trace do.

// What the record so far looks like, and so which unindented lines may follow.
pub type Trace =
  | plain
  | exception_message  // after a Java or Node exception is named, or a Python one with no frames
  | node_frames  // after one of Node's frames
  | node_properties  // after a frame that ends with a brace, until the one that closes it
  | python_frames(newlines: Size)  // after "Traceback", until the line that names the exception
  | python_exception(lines_left: Size)  // after that line
  | python_chain  // after a line that says that another traceback follows
  | go_message  // after "panic:" or a handler's panic, until the first goroutine
  | go
  | rust_heading  // after "panicked at", whose message is on the next line
  | rust_message  // after that line, until the backtrace or the note about it
  | rust

const go_headings: [Str] = [
  "panic: ", "fatal error: ", "SIGQUIT: ", "SIGSEGV: ", "SIGABRT: ", "SIGBUS: ", "SIGILL: ",
  "SIGFPE: ",
]

// Returns the state of a record whose first line is this one.
pub fn begun_by(line: [u8]) -> Trace {
  if python_begun_by(line) is some(trace) { return trace }
  if starts_with_any(line, go_headings) or is_go_handler_panic(line) { return :go_message }
  if line.starts_with("goroutine ") { return :go }
  if line.starts_with("thread '") and line.contains(" panicked at ") {
    return if line.trim_end().ends_with(":") { :rust_heading } else { :rust_message }
  }

  if is_exception_heading(line) { :exception_message } else { :plain }
}

// Returns the state after `line`, or none if that line begins a new record.
//
// A line can fit several of these steps, so their order matters. A frame is indented too, but has
// to change the state, and some of Python's traces begin with an indented line.
pub fn Trace.continued_by(self, line: [u8]) -> Trace? {
  if @advanced_by(line) is some(next) { return next }
  if is_indented(line) and python_begun_by(line) is not none { return none }
  if is_indented(line) or is_cause(line) { return self }
  @continued_by_unindented(line)
}

// Returns the next state if `line` is a part that this kind of trace expects, indented or not.
fn Trace.advanced_by(self, line: [u8]) -> Trace? {
  match self {
    :plain => if names_another_exception(line) {
      :exception_message
    } else {
      after_node_frame(line)
    }
    :node_frames => {
      if names_another_exception(line) { return :exception_message }
      if line.starts_with("Emitted 'error' event ") { self } else { after_node_frame(line) }
    }
    :exception_message => {
      // Java's frames come last, since Node's frames and Python's links resume the trace too.
      if after_node_frame(line) is some(next) { return next }
      if is_python_link(line) { return :python_chain }
      if @is_resumed_by(line) { :plain } else { none }
    }
    :python_frames(newlines) => {
      if is_indented(line) { :python_frames(newlines_raised(line) else newlines) } else { none }
    }
    :python_exception(left) => {
      is_message = left > 0 and not is_python_link(line) and begun_by(line) is :plain
      if is_message { :python_exception(left - 1) } else { none }
    }
    :python_chain => {
      if is_blank(line) { none } else { python_begun_by(line) else :python_exception(0) }
    }
    :go_message => if @is_resumed_by(line) { :go } else { none }
    :rust_heading => :rust_message
    :rust_message => if @is_resumed_by(line) { :rust } else { none }
    :node_properties | :go | :rust => none
  }
}

// Decides for an unindented line that `advanced_by` didn't take.
fn Trace.continued_by_unindented(self, line: [u8]) -> Trace? {
  match self {
    :plain | :exception_message | :node_frames => none
    :node_properties => if line.trim_end() == "}" { :plain } else { none }
    :python_frames(newlines) => :python_exception(newlines)
    :python_exception(_) => {
      if is_blank(line) { self } else if is_python_link(line) { :python_chain } else { none }
    }
    :python_chain => self  // The line is blank.
    :go_message | :go => if is_blank(line) or is_go_line(line) { self } else { none }
    :rust_heading | :rust_message | :rust => {
      if starts_with_any(line, ["stack backtrace:", "note: "]) { self } else { none }
    }
  }
}

// A message may go on for more lines, which look like any others until the trace resumes.
pub fn Trace.is_in_message(self) -> Bool {
  self is :exception_message | :python_exception(_) | :go_message | :rust_message
}

// Returns whether `line` is what this kind of trace prints once its message is over.
pub fn Trace.is_resumed_by(self, line: [u8]) -> Bool {
  match self {
    // A Python exception that was never raised has no frames, so it looks like Java's heading.
    :exception_message => is_java_or_node_frame(line) or is_python_link(line)
    :python_exception(_) => is_python_link(line)
    :go_message => starts_with_any(line, ["goroutine ", "[signal ", "runtime stack:"])
    :rust_message => starts_with_any(line, ["stack backtrace:", "note: run with `RUST_BACKTRACE"])
    :plain | :node_frames | :node_properties | :python_frames(_) | :python_chain => false
    :go | :rust_heading | :rust => false
  }
}

fn is_indented(line: [u8]) -> Bool { line.starts_with(" ") or line.starts_with("\t") }
fn is_blank(line: [u8]) -> Bool { line.trim_start().is_empty() }
fn is_cause(line: [u8]) -> Bool { line.starts_with("Caused by:") }

// A Java trace goes on with its causes, and with the exceptions that it suppressed.
fn names_another_exception(line: [u8]) -> Bool {
  is_cause(line)
    or (is_indented(line) and starts_with_any(line.trim_start(), ["Caused by:", "Suppressed: "]))
}

// Returns the state after one of Node's frames, or none if `line` isn't one.
fn after_node_frame(line: [u8]) -> Trace? {
  if not line.starts_with("    at ") { return none }
  if line.trim_end().ends_with(" \{") { :node_properties } else { :node_frames }
}

// Node's traces begin as Java's do, with a line such as `TypeError [ERR_CODE]: no stock`.
fn is_exception_heading(line: [u8]) -> Bool {
  class = line.cut(':').0.cut('[').0.trim_end()
  line.starts_with("Exception in thread ")
    or ((class.ends_with("Exception") or class.ends_with("Error")) and not class.has(' '))
}

fn is_java_or_node_frame(line: [u8]) -> Bool {
  line.starts_with("    at ")
    or (line.starts_with("\t") and starts_with_any(line.trim_start(), ["at ", "... "]))
}

// A group of exceptions is indented throughout. A syntax error has no heading, but begins with a
// frame that names no function.
fn python_begun_by(line: [u8]) -> Trace? {
  if line.starts_with("Traceback (most recent call last):") { return :python_frames(0) }
  if line.starts_with("  + Exception Group Traceback") { return :python_exception(0) }
  line_number = try (try line.strip_prefix("  File \"")).cut_bytes("\", line ").1
  if line_number.trim_end().parse_digits(10) is none { none } else { :python_frames(0) }
}

// Nothing marks the end of Python's last message. But the traceback quotes the `raise`, and each
// `\n` in that shows another line. Returns none if this line of a frame doesn't settle how many.
fn newlines_raised(frame_line: [u8]) -> Size? {
  code = frame_line.trim_start()
  if code.starts_with("File \"") { return 0 }
  if not code.starts_with("raise ") { return none }
  code.utf8_lossy().replace(`\\`, "").count(`\n`)
}

fn is_python_link(line: [u8]) -> Bool {
  starts_with_any(line, ["During handling of the above exception", "The above exception was"])
}

// Go's web server logs a handler's panic, so that follows whatever its logger begins a line with.
fn is_go_handler_panic(line: [u8]) -> Bool {
  (logged, some(_)) = line.cut_bytes(": panic serving ") else return false
  logged.ends_with("http") or logged.ends_with("http2")
}

// Go doesn't indent the calls in a trace, which look like `main.(*Shop).sell(0x1, 0x2)`.
fn is_go_line(line: [u8]) -> Bool {
  (function, arguments) = line.trim_end().cut('(')
  is_call = not function.has(' ') and arguments is some(rest) and rest.ends_with(")")
  is_call
    or is_register(line)
    or line.trim_end().ends_with(" frames elided...")
    or starts_with_any(line, ["goroutine ", "runtime stack:", "created by ", "[originating from "])
    or starts_with_any(line, ["[signal ", "exit status "])
}

// After a signal, Go ends with lines such as `rflags 0x216`.
fn is_register(line: [u8]) -> Bool {
  (name, some(value)) = line.cut(' ') else return false
  name.size <= "rflags".size and value.trim().starts_with("0x") and not value.trim().has(' ')
}

fn starts_with_any(line: [u8], prefixes: [Str]) -> Bool {
  prefixes.any(prefix => line.starts_with(prefix))
}
