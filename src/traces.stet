// Decides whether a line continues the record before it, as the lines of a stack trace do.

// What the record so far looks like, and so which unindented lines may follow.
pub type Trace =
  | plain
  | python_frames     // after "Traceback", until the line that names the exception
  | python_exception  // after that line
  | python_chain      // after a line that says that another traceback follows
  | go
  | rust_heading  // after "panicked at", whose message is on the next line
  | rust

const python_heading = "Traceback (most recent call last):"

// Returns the state of a record whose first line is this one.
pub fn begun_by(line: [u8]) -> Trace {
  if line.starts_with(python_heading) { return :python_frames }
  if starts_with_any(line, ["panic: ", "fatal error: ", "goroutine "]) { return :go }
  if line.starts_with("thread '") and line.contains(" panicked at ") {
    return if line.trim_end().ends_with(":") { :rust_heading } else { :rust }
  }

  :plain
}

// Returns the state after `line`, or none if that line begins a new record.
pub fn Trace.continued_by(self, line: [u8]) -> Trace? {
  is_indented = line.starts_with(" ") or line.starts_with("\t")
  is_blank = line.trim_start().is_empty()
  match self {
    :rust_heading => :rust
    _ if is_indented or line.starts_with("Caused by:") => self
    :plain => none
    :python_frames => :python_exception
    :python_exception | :python_chain if is_blank => self
    :python_exception => if is_python_link(line) { :python_chain } else { none }
    :python_chain => if line.starts_with(python_heading) { :python_frames } else { none }
    :go => if is_blank or is_go_line(line) { :go } else { none }
    :rust => if starts_with_any(line, ["stack backtrace:", "note: "]) { :rust } else { none }
  }
}

fn is_python_link(line: [u8]) -> Bool {
  starts_with_any(line, ["During handling of the above exception", "The above exception was"])
}

// Go doesn't indent the calls in a trace, which look like `main.(*Shop).sell(0x1, 0x2)`.
fn is_go_line(line: [u8]) -> Bool {
  (function, arguments) = line.trim_end().cut('(')
  is_call = not function.has(' ') and arguments is some(rest) and rest.ends_with(")")
  is_call or starts_with_any(line, ["goroutine ", "created by ", "[signal ", "exit status "])
}

fn starts_with_any(line: [u8], prefixes: [Str]) -> Bool {
  prefixes.any(prefix => line.starts_with(prefix))
}
