// The daemon's side of a reader's connection. It reads the files in its own task, and holds nothing
// that a writer needs while it waits for its reader.
import io
import server/listener { Connection }
import ./feed { Feed }
import ./keeper
import ./source { Name }
import ./wire { Delivery, Query }

pub fn serve_reader(edit connection: Connection, dir: Path, query: Query) {
  var feed = Feed(query.only, query.position)
  view = keeper.look()
  send_pages(edit connection, edit feed, dir, view) catch io.Error(failure) {
    return wire.send(edit connection, Delivery.failed(failure.unquoted()))
  }

  wire.send(edit connection, Delivery.caught_up)
}

// Sends all that `view` counts and no more, so that a reader can finish even during a flood.
fn send_pages(edit connection: Connection, edit feed: Feed, dir: Path, view: keeper.View) {
  loop {
    text = feed.next_page(dir, view.sources, dropped_now)
    if text.is_empty() { return }
    wire.send(edit connection, Delivery.page(text, copy feed.position))
  }
}

fn dropped_now(name: Name) -> Size {
  view = keeper.look()
  source = view.sources.first_where(each => each.name == name) else panic("a source stays")
  source.history.dropped
}
