// The daemon's side of a reader's connection. It reads the files in its own task, and holds nothing
// that a writer needs while it waits for its reader.
import cores
import io
import net
import semaphore
import tasks
import server/listener { Connection, EndReason }
import ./feed { Feed }
import ./keeper { Changes, View }
import ./lease
import ./ownership { NotOurs }
import ./pattern { Matcher, Pattern }
import ./position { Position }
import ./query { Query, Start }
import ./sieve { Search }
import ./start
import ./wire { Delivery, no_event }

// Has a permit for each reader that may be connected at once.
pub shared port Readers = semaphore.Semaphore

pub fn serve_reader(edit connection: Connection, dir: Path, query: Query) {
  // A reader changes no file, and takes no lock that a writer could have to wait for.
  claim never uses files except [io.open, io.File.read_at, io.stat]

  semaphore.with_permit(
    Readers,
    0s,
    () => deliver_until_shutdown(edit connection, dir, query),
  ) catch tasks.CancelReason(_) {
    wire.send(edit connection, Delivery.failed("it has as many readers as it can take"))
  }
}

fn deliver_until_shutdown(edit connection: Connection, dir: Path, query: Query) {
  // A shutdown doesn't wait for a reader, which may have stalled, since writers wait for the
  // restart.
  tasks.cancel_when(
    () => deliver(edit connection, dir, query) catch e {
      why = match e {
        io.Error(failure) => failure.unquoted()
        NotOurs(taken) => taken.change.unquoted()
        EndReason(reason) => fail reason
      }

      wire.send(edit connection, Delivery.failed(why))
    },
    () => { _ = Signal.wait_for_term() },
  )
}

fn deliver(edit connection: Connection, dir: Path, query: Query) {
  var (feed, owes_position) = begin(edit connection, dir, query)
  loop {
    view = keeper.look()
    send_pages(edit connection, edit feed, dir, view)
    if owes_position {
      wire.send(edit connection, Delivery.page([], copy feed.position))
    }

    owes_position = false
    wire.send(edit connection, Delivery.caught_up)
    if not query.follow { return }

    connection.mark_idle()
    woken_by =
      connection.wait_for_input_or(keeper.changed, forever, () => Changes.count() != view.version)
    if woken_by is not :condition_met { return }
  }
}

// Returns a feed for the query, and whether its reader is still owed a position, which it needs
// even if it gets no page.
fn begin(edit connection: Connection, dir: Path, query: Query) -> (Feed, Bool) {
  view = keeper.look()
  var (search, known) = settle_start(edit connection, query.start, view)
  for name in query.sources.names {
    if not view.sources.any(source => source.name == name) {
      wire.send(edit connection, Delivery.no_source(name))
    }
  }

  if query.pattern is some(wanted) { search.matcher = compile(wanted) }
  if known is some(first) { return (Feed(query.sources, first, search), false) }

  // This position isn't sent, since a run that resumed from it would be shown records from before
  // `since`.
  found = while_connected(edit connection, () => {
    start.find(dir, view.sources, query.sources, edit search, keeper.settled)
  })

  (Feed(query.sources, found, search), true)
}

// Returns a search with the start's window, and the position to read from, unless the log has to be
// searched for that. A start that depends on where the log ends now is sent to the reader, so that
// it stays the same after a lost connection.
fn settle_start(edit connection: Connection, from: Start, view: View) -> (Search, Position?) {
  match from {
    :log_start => (Search {}, Position {})
    :log_end => {
      end = position.at_end(view.sources)
      wire.send(edit connection, Delivery.page([], end))
      (Search {}, end)
    }
    :after(position) => (Search {}, position)
    :new_window(window) => {
      ends = position.at_end(view.sources)
      wire.send(edit connection, Delivery.ends(ends))
      (Search { window, ends }, none)
    }
    :window_start(window, ends) => (Search { window, ends }, none)
    :in_window(window, ends, position) => (Search { window, ends }, position)
  }
}

// Thousands of texts can take a second, which writers mustn't wait for.
fn compile(pattern: Pattern) -> Frozen<Matcher> {
  cores.compute(() => Frozen.of(Matcher(pattern))) else fail EndReason.aborted
}

// A search can read the whole log with nothing to send, so no write would show that its reader has
// left. If it does, `work` is canceled.
fn while_connected<R, E>(edit connection: Connection, work: fn() -> R fails E) -> R {
  tasks.cancel_when_with(edit connection, work, lent => {
    _ = lent.wait_for(no_event, forever, () => false) catch _ {}
  })
}

// Sends all that `view` counts and no more, so that a reader can finish even during a flood.
fn send_pages(edit connection: Connection, edit feed: Feed, dir: Path, view: View) {
  // Every page is sent, and just once.
  claim if succeeds { last Feed.next_page returned page and page.is_empty() }
  claim before Feed.next_page(_, _, _, _) { wire.send.calls.size == Feed.next_page.calls.size }
  claim before wire.send<Delivery>(_, delivery) {
    delivery is :page(text, _) and last Feed.next_page returned page and text == page
  }

  loop {
    seen = feed.position.seen_in_all()
    text = while_connected(edit connection, () => feed.next_page(dir, view.sources, keeper.settled))

    // Another daemon's files have the same names, and its records the same numbers.
    if lease.what_is_at(dir, held: view.folder) is :another_folder { fail io.error(dir, :changed) }

    // A page with no text still moves the reader past records that weren't selected.
    if text.is_empty() and feed.position.seen_in_all() == seen { return }
    wire.send(edit connection, Delivery.page(text, copy feed.position))
  }
}
