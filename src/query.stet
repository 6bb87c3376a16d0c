// What a reader asks the daemon for.
import ./pattern { Pattern }
import ./position { Position }
import ./sieve { Window }
import ./source { Name }

pub data Query { sources: Selection, start: Start, follow: Bool, pattern: Pattern? = none }

// The sources that a reader has named. To name none is to ask for all.
pub data Selection { names: List<Name> = [] }

pub fn Selection.includes(self, name: Name) -> Bool { @names.is_empty() or @names.has(name) }

// Where a read starts. A reader moves this on as the daemon answers, so that it can connect again
// and go on from there.
//
// A window chooses among the records that were there at the first connection. So a search that has
// one goes through the last three cases in turn, and keeps `ends`, where the log ended then.
pub type Start =
  | log_start
  | log_end
  | after(Position)
  | new_window(Window)
  | window_start(Window, ends: Position)
  | in_window(Window, ends: Position, after: Position)

// Returns where to go on from, once the daemon has said where the log ends.
pub fn Start.after_ends(self, take ends: Position) -> Start {
  :new_window(window) = self else panic("only a new window is sent the log's end")
  :window_start(window, ends)
}

// Returns where to go on from, once a page has brought the reader to `position`.
pub fn Start.after_page(take self, take position: Position) -> Start {
  match take self {
    :log_start | :log_end | :after(_) => :after(position)
    :window_start(window, ends) | :in_window(window, ends, _) => :in_window(window, ends, position)
    :new_window(_) => panic("a new window is sent the log's end before any page")
  }
}
