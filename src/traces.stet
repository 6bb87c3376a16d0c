// Decides whether a line continues the record before it, as the lines of a stack trace do.

// What the record so far looks like, and so which unindented lines may follow.
pub type Trace =
  | plain
  | java_message  // after a line that names an exception, until its first frame
  | python_frames(newlines: Size)  // after "Traceback", until the line that names the exception
  | python_exception(lines_left: Size)  // after that line
  | python_chain  // after a line that says that another traceback follows
  | go_message  // after "panic:", until the first goroutine
  | go
  | rust_heading  // after "panicked at", whose message is on the next line
  | rust_message  // after that line, until the backtrace or the note about it
  | rust

const python_heading = "Traceback (most recent call last):"

// Returns the state of a record whose first line is this one.
pub fn begun_by(line: [u8]) -> Trace {
  if line.starts_with(python_heading) { return :python_frames(0) }
  if starts_with_any(line, ["panic: ", "fatal error: "]) { return :go_message }
  if line.starts_with("goroutine ") { return :go }
  if line.starts_with("thread '") and line.contains(" panicked at ") {
    return if line.trim_end().ends_with(":") { :rust_heading } else { :rust_message }
  }

  if is_java_heading(line) { :java_message } else { :plain }
}

// Returns the state after `line`, or none if that line begins a new record.
pub fn Trace.continued_by(self, line: [u8]) -> Trace? {
  is_indented = line.starts_with(" ") or line.starts_with("\t")
  is_blank = line.trim_start().is_empty()
  is_cause = line.starts_with("Caused by:")
  match self {
    :rust_heading => :rust_message
    :plain if is_cause => :java_message
    :java_message if @is_resumed_by(line) => :plain
    :go_message if @is_resumed_by(line) => :go
    :rust_message if @is_resumed_by(line) => :rust
    :python_frames(newlines) if is_indented => :python_frames(newlines_raised(line) else newlines)
    :python_exception(left)
        if left > 0 and not is_python_link(line) and begun_by(line) is :plain => {
      :python_exception(left - 1)
    }
    _ if is_indented or is_cause => self
    :plain | :java_message => none
    :python_frames(newlines) => :python_exception(newlines)
    :python_exception(_) | :python_chain if is_blank => self
    :python_exception(_) => if is_python_link(line) { :python_chain } else { none }
    :python_chain => if line.starts_with(python_heading) { :python_frames(0) } else { none }
    :go_message | :go => if is_blank or is_go_line(line) { self } else { none }
    :rust_message | :rust => {
      if starts_with_any(line, ["stack backtrace:", "note: "]) { self } else { none }
    }
  }
}

// A message may go on for more lines, which look like any others until the trace resumes.
pub fn Trace.is_in_message(self) -> Bool {
  self is :java_message | :python_exception(_) | :go_message | :rust_message
}

// Returns whether `line` is what this kind of trace prints once its message is over.
pub fn Trace.is_resumed_by(self, line: [u8]) -> Bool {
  match self {
    :java_message => starts_with_any(line, ["\tat ", "    at "])
    :python_exception(_) => is_python_link(line)
    :go_message => starts_with_any(line, ["goroutine ", "[signal "])
    :rust_message => starts_with_any(line, ["stack backtrace:", "note: run with `RUST_BACKTRACE"])
    :plain | :python_frames(_) | :python_chain | :go | :rust_heading | :rust => false
  }
}

// Node's traces begin as Java's do, with a line such as `TypeError: no stock`.
fn is_java_heading(line: [u8]) -> Bool {
  class = line.cut(':').0.trim_end()
  line.starts_with("Exception in thread ")
    or ((class.ends_with("Exception") or class.ends_with("Error")) and not class.has(' '))
}

// Nothing marks the end of Python's last message. But the traceback quotes the `raise`, and each
// `\n` in that shows another line. Returns none if this line of a frame doesn't settle how many.
fn newlines_raised(frame_line: [u8]) -> Size? {
  code = frame_line.trim_start()
  if code.starts_with("File \"") { return 0 }
  if not code.starts_with("raise ") { return none }
  code.utf8_lossy().replace(`\\`, "").count(`\n`)
}

fn is_python_link(line: [u8]) -> Bool {
  starts_with_any(line, ["During handling of the above exception", "The above exception was"])
}

// Go doesn't indent the calls in a trace, which look like `main.(*Shop).sell(0x1, 0x2)`.
fn is_go_line(line: [u8]) -> Bool {
  (function, arguments) = line.trim_end().cut('(')
  is_call = not function.has(' ') and arguments is some(rest) and rest.ends_with(")")
  is_call or starts_with_any(line, ["goroutine ", "created by ", "[signal ", "exit status "])
}

fn starts_with_any(line: [u8], prefixes: [Str]) -> Bool {
  prefixes.any(prefix => line.starts_with(prefix))
}
