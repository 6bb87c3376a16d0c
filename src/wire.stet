// What the daemon and its clients say to each other. A message is its size on a line, and then its
// bytes. A client begins with a Request, which decides what follows.
import bytes { Bytes }
import tasks
import server/listener { Connection, EndReason }
import ./pattern { Pattern }
import ./position { Position }
import ./query { Query, Selection, Start }
import ./sieve { Window }
import ./source { Name }

// The largest message that a client may send.
pub const max_request_bytes = 2 << 20

// A connection's waits also end on an event and a condition. To wait for just the peer or a
// timeout, pass this event, which never happens, and a condition that's false.
pub const no_event = tasks.Notify.new()

pub type Request =
  | write(Name)      // The client sends Inputs, and waits for a Receipt after each.
  | read(FlatQuery)  // The daemon sends Deliveries.
  | status           // The daemon sends a Report.

// The next part of a writer's stream, or the news that it has gone quiet or ended.
pub type Input = bytes(List<u8>) | pause | end

// Says how many more bytes of the stream are durable. They always end with a whole record. After a
// problem, the daemon forgets the rest and closes the connection.
pub data Receipt { saved_bytes: Size, problem: Problem? }

pub type Problem = too_many_sources | disk(Text) | stopping | folder_taken(Text)

Problem is Shown {
  fn text(self) -> Text {
    match self {
      :too_many_sources => "the log has as many sources as it can take"
      :disk(why) => "the daemon can't save: {why}"
      :stopping => "the daemon is stopping"
      :folder_taken(why) => "the log can't take this source: {why}"
    }
  }
}

// A Query as it's sent. A reader that's left running while the daemon is upgraded goes on sending
// this, so it stays as it is. Only `flatten` and `query` know what its fields mean together.
pub data FlatQuery {
  only: List<Name>,
  position: Position?,
  follow: Bool,
  pattern: Pattern? = none,
  window: Window? = none,
  ends: Position? = none,
}

pub fn flatten(query: Query) -> FlatQuery {
  flat = FlatQuery {
    only: query.sources.names,
    position: none,
    follow: query.follow,
    pattern: query.pattern,
  }

  match query.start {
    :log_start => FlatQuery { ..flat, position: Position {} }
    :log_end => flat
    :after(position) => FlatQuery { ..flat, position }
    :new_window(window) => FlatQuery { ..flat, window }
    :window_start(window, ends) => FlatQuery { ..flat, window, ends }
    :in_window(window, ends, position) => FlatQuery { ..flat, window, ends, position }
  }
}

pub fn FlatQuery.query(self) -> Query {
  start: Start = match (@window, @ends, @position) {
    (none, _, some(position)) => if position.sources.is_empty() {
      :log_start
    } else {
      :after(position)
    }
    (none, _, none) => :log_end
    (some(window), none, none) => :new_window(window)
    (some(window), some(ends), none) => :window_start(window, ends)
    (some(window), some(ends), some(position)) => :in_window(window, ends, position)

    // No reader sends this, since it gets its window's ends before any position.
    (some(_), none, some(_)) => fail EndReason.aborted
  }

  Query { sources: Selection { names: @only }, start, follow: @follow, pattern: @pattern }
}

// Only a reader that follows is sent anything after `caught_up`.
pub type Delivery =
  | page(text: List<u8>, after: Position)
  | caught_up
  | failed(Text)
  | no_source(Name)  // The query names a source that the log doesn't have.
  | ends(Position)   // where the log ends, which a new window is sent first

pub data Report { text: Text }

pub Request is Bytes
pub Input is Bytes
pub Problem is Bytes
pub Receipt is Bytes
pub Delivery is Bytes
pub Report is Bytes

pub fn send<T: Bytes<bytes.Anywhere>>(edit connection: Connection, message: T) {
  body = bytes.encode(message)
  connection.send(concat(["{body.size}\n", body]))
  connection.flush()
}

// The peer can't be trusted to speak this protocol, so anything else ends the connection.
pub fn receive<T: Bytes<bytes.Anywhere> + Owned>(
  edit connection: Connection,
  max_bytes: Size,
) -> T {
  size = connection.read_line(20).parse_digits(10) else fail EndReason.aborted
  if size > max_bytes { fail EndReason.too_long }
  bytes.try_decode<T>(connection.read_exact(size)) else fail EndReason.aborted
}
