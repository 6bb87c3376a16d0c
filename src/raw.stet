// Prints a page as `read --raw` does. It's the page that any reader is sent, so the records and
// their order can't differ.
import io
import ./notice { is_notice }

// No time, source or number has one of these, so a line's first one is its label's.
const marks = ascii_set("|+")

data Parted { texts: List<u8> = [], notices: List<u8> = [] }

// What follows the label on each of a page's lines that isn't a notice.
pub spec fn texts_in(page: [u8]) -> [u8] {
  decreases page.size

  end = page.find('\n') else return []
  line = page[..end + 1]
  mark = line.find_where(byte => byte == '|' or byte == '+') else line.size
  text = if line.starts_with("-- ") { [] } else { line[min(mark + 2, line.size)..] }
  text + texts_in(page[end + 1..])
}

pub spec fn notices_in(page: [u8]) -> [u8] {
  decreases page.size

  end = page.find('\n') else return []
  line = page[..end + 1]
  notice = if line.starts_with("-- ") { line } else { [] }
  notice + notices_in(page[end + 1..])
}

// Standard output gets the records' text. Notices are no service's text, but to leave them out
// would hide a loss, so they go to standard error.
pub fn print(page: [u8]) {
  claim if succeeds { io.printed() == texts_in(page) }
  claim if succeeds and not notices_in(page).is_empty() {
    last Stderr.write(written) returned :done and written == notices_in(page)
  }

  parted = part(page)

  // `io.print_error` wouldn't fail, and a position would then move past a notice that was lost.
  if not parted.notices.is_empty() and Stderr.write(parted.notices) is :failed(reason) {
    fail io.Error { path: "standard error", reason }
  }

  io.write_stdout(parted.texts)
}

fn part(page: [u8]) -> Parted {
  claim result.texts == texts_in(page) and result.notices == notices_in(page)

  var parted = Parted {}, rest = page
  parted.texts.reserve(page.size)
  while rest.find('\n') is some(end) {
    invariant parted.texts + texts_in(rest) == texts_in(page)
    invariant parted.notices + notices_in(rest) == notices_in(page)

    line = rest[..end + 1]
    rest = rest[end + 1..]
    if is_notice(line) {
      parted.notices.extend(line)
    } else {
      mark = line.find_in(marks) else panic("a record's line has a label")
      parted.texts.extend(line[mark + 2..])
    }
  }

  parted
}
