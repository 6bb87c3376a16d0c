// Prints a page as `read --raw` does. It's the page that any reader is sent, so the records and
// their order can't differ.
import io

// No time, source or number has one of these, so a line's first one is its label's.
const marks = ascii_set("|+")

data Parted { texts: List<u8> = [], notices: List<u8> = [] }

// Standard output gets the records' text. Notices are no service's text, but to leave them out
// would hide a loss, so they go to standard error.
pub fn print(page: [u8]) {
  parted = part(page)

  // `io.print_error` wouldn't fail, and a position would then move past a notice that was lost.
  if not parted.notices.is_empty() and Stderr.write(parted.notices) is :failed(reason) {
    fail io.Error { path: "standard error", reason }
  }

  io.write_stdout(parted.texts)
}

fn part(page: [u8]) -> Parted {
  var parted = Parted {}, rest = page
  parted.texts.reserve(page.size)
  while rest.find('\n') is some(end) {
    line = rest[..end + 1]
    rest = rest[end + 1..]
    if line.starts_with("-- ") {
      parted.notices.extend(line)
    } else {
      mark = line.find_in(marks) else panic("a record's line has a label")
      parted.texts.extend(line[mark + 2..])
    }
  }

  parted
}
