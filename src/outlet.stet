// The daemon's side of a reader's connection. It reads the files in its own task, and holds nothing
// that a writer needs while it waits for its reader.
import cores
import io
import net
import semaphore
import tasks
import server/listener { Connection, EndReason }
import ./feed { Feed }
import ./keeper { Changes }
import ./pattern { Matcher, Pattern }
import ./position
import ./sieve { Search }
import ./start
import ./wire { Delivery, Query }

const no_event = tasks.Notify.new()

// Has a permit for each reader that may be connected at once.
pub shared port Readers = semaphore.Semaphore

pub fn serve_reader(edit connection: Connection, dir: Path, query: Query) {
  // A reader changes no file, and takes no lock that a writer could have to wait for.
  claim never uses files except [io.open, io.File.read_at, io.stat]

  semaphore.with_permit(
    Readers,
    0s,
    () => deliver_until_shutdown(edit connection, dir, query),
  ) catch tasks.CancelReason(_) {
    wire.send(edit connection, Delivery.failed("it has as many readers as it can take"))
  }
}

fn deliver_until_shutdown(edit connection: Connection, dir: Path, query: Query) {
  // A shutdown doesn't wait for a reader, which may have stalled, since writers wait for the
  // restart.
  tasks.cancel_when(
    () => deliver(edit connection, dir, query) catch io.Error(failure) {
      wire.send(edit connection, Delivery.failed(failure.unquoted()))
    },
    () => { _ = Signal.wait_for_term() },
  )
}

fn deliver(edit connection: Connection, dir: Path, query: Query) {
  var feed = begin(edit connection, dir, query)

  // A window's reader needs a position even if it gets no page. But that has to wait, since a run
  // that resumed from the feed's first one would be shown records from before `since`.
  var owes_position = query.position is none and query.window is not none
  loop {
    view = keeper.look()
    send_pages(edit connection, edit feed, dir, view)
    if owes_position {
      wire.send(edit connection, Delivery.page([], copy feed.position))
    }

    owes_position = false
    wire.send(edit connection, Delivery.caught_up)
    if not query.follow { return }

    connection.mark_idle()
    woken_by =
      connection.wait_for_input_or(keeper.changed, forever, () => Changes.count() != view.version)
    if woken_by is not :condition_met { return }
  }
}

// Returns a feed for the query, once the reader has what it needs to go on after a lost connection.
fn begin(edit connection: Connection, dir: Path, query: Query) -> Feed {
  view = keeper.look()
  var search = Search {}
  if query.window is some(window) {
    search.window = window
    search.ends = query.ends else position.at_end(view.sources)
    if query.ends is none { wire.send(edit connection, Delivery.ends(search.ends)) }
  }

  // The reader needs this position even if no record follows it, to resume from.
  var first = query.position
  if first is none and query.window is none {
    end = position.at_end(view.sources)
    wire.send(edit connection, Delivery.page([], end))
    first = end
  }

  for name in query.only {
    if not view.sources.any(source => source.name == name) {
      wire.send(edit connection, Delivery.no_source(name))
    }
  }

  if query.pattern is some(wanted) { search.matcher = compile(wanted) }
  from = first else while_connected(edit connection, () => {
    start.find(dir, view.sources, query.only, edit search, keeper.settled)
  })

  Feed(query.only, from, search)
}

// Thousands of texts can take a second, which writers mustn't wait for.
fn compile(pattern: Pattern) -> Frozen<Matcher> {
  cores.compute(() => Frozen.of(Matcher(pattern))) else fail EndReason.aborted
}

// A search can read the whole log with nothing to send, so no write would show that its reader has
// left. If it does, `work` is canceled.
fn while_connected<R, E>(edit connection: Connection, work: fn() -> R fails E) -> R {
  tasks.cancel_when_with(edit connection, work, lent => {
    _ = lent.wait_for(no_event, forever, () => false) catch _ {}
  })
}

// Sends all that `view` counts and no more, so that a reader can finish even during a flood.
fn send_pages(edit connection: Connection, edit feed: Feed, dir: Path, view: keeper.View) {
  // Every page is sent, and just once.
  claim if succeeds { last Feed.next_page returned page and page.is_empty() }
  claim before Feed.next_page(_, _, _, _) { wire.send.calls.size == Feed.next_page.calls.size }
  claim before wire.send<Delivery>(_, delivery) {
    delivery is :page(text, _) and last Feed.next_page returned page and text == page
  }

  loop {
    seen = feed.position.seen_in_all()
    text = while_connected(edit connection, () => feed.next_page(dir, view.sources, keeper.settled))

    // Another daemon's files have the same names, and its records the same numbers.
    if io.stat(dir) is some(found) and not found.is_same_file(view.folder) {
      fail io.error(dir, :changed)
    }

    // A page with no text still moves the reader past records that weren't selected.
    if text.is_empty() and feed.position.seen_in_all() == seen { return }
    wire.send(edit connection, Delivery.page(text, copy feed.position))
  }
}
