// The lines that tell a reader what became of a source's records.
import ./source { Name }

pub table Loss | word: Str {
  dropped      | "dropped"
  unreadable   | "unreadable"
}

pub type Notice =
  | gone(Name, after: Size, last: Size, Loss)  // the records from `after + 1` to `last`
  | replaced(Name)                             // The reader's position is from another log.

// A record's line begins with its time, so it can't begin with this.
const prefix = "-- "

pub fn is_notice(line: [u8]) -> Bool { line.starts_with(prefix) }

pub spec fn Notice.text(self) -> [u8] {
  match self {
    :gone(name, after, last, loss) => gone_text(name, after, last, loss)
    :replaced(name) => "-- " + name + ": its log was replaced, so it's read from the start\n"
  }
}

pub spec fn gone_text(name: [u8], after: Int, last: Int, loss: Loss) -> [u8] {
  count = signed_decimal(last - after) + if last - after == 1 { " record " } else { " records " }
  range = " (" + signed_decimal(after + 1) + " to " + signed_decimal(last) + ")"
  "-- " + name + ": " + count + loss.word + range + "\n"
}

pub fn Notice.add_to(self, edit page: List<u8>) {
  claim page == old page + @text() and page.size > (old page).size

  match self {
    :gone(name, after, last, loss) => {
      count = last - after
      noun = if count == 1 { "record" } else { "records" }
      page.extend("{prefix}{name}: {count} {noun} {loss.word} ({after + 1} to {last})\n")
    }
    :replaced(name) => {
      page.extend("{prefix}{name}: its log was replaced, so it's read from the start\n")
    }
  }
}
