// A client's connection to the daemon.
import bytes { Bytes }
import error
import net
import tasks
import server/listener { Connection, EndReason }
import ./wire { Report, Request, no_event }

// The largest that the connection allows. The daemon is trusted to send less.
const max_reply_bytes = 1 << 40

// A daemon that's well may take this long to answer, however little patience its client has.
const answer_time = 1s

// The daemon can't be reached, or has ended the connection. It's worth trying again.
pub data Disconnected { why: Text }

Disconnected is Shown {
  fn text(self) -> Text { @why }
}

pub type Link { daemon: net.Host, patience: Duration, socket: net.Conn, connection: Connection }

// The link gives up on a daemon that does nothing for as long as `patience`.
pub fn connect(daemon: net.Host, request: Request, patience: Duration = forever) -> Link {
  // The daemon would just hang up, and a follower would try again forever.
  if bytes.encode(request).size > wire.max_request_bytes {
    fail error.other("the request is too large for the daemon")
  }

  socket = net.connect(daemon, 0) catch e {
    fail Disconnected { why: "can't reach the daemon: {e}" }
  }

  connection = listener.wrap_outgoing(socket.id(), forever)
  var link = Link { daemon, patience: max(patience, answer_time), socket, connection }
  link.send(request)
  link
}

pub fn Link.send<T: Bytes<bytes.Anywhere>>(edit self, message: T) {
  in_time(@patience, () => wire.send(edit @connection, message)) catch EndReason(_) { fail lost() }
}

pub fn Link.receive<T: Bytes<bytes.Anywhere> + Owned>(edit self) -> T {
  // One batch can take many turns at the store, so a late reply doesn't show that the daemon is
  // stuck. A status takes just one turn.
  while @patience != forever and @is_reply_late() {
    in_time(@patience, () => { _ = status(@daemon) }) catch Disconnected(_) {}
  }

  @read_reply<T>()
}

fn Link.read_reply<T: Bytes<bytes.Anywhere> + Owned>(edit self) -> T {
  wire.receive<T>(edit @connection, max_reply_bytes) catch _ { fail lost() }
}

fn Link.is_reply_late(edit self) -> Bool {
  woken_by = @connection.wait_for_input_or(no_event, answer_time, () => false) catch _ {
    fail lost()
  }

  woken_by is :timed_out
}

// Running out of time isn't `Disconnected`, since the daemon may yet save what it was sent.
fn in_time<E>(patience: Duration, talk: fn() fails E) {
  began = Clock.monotonic()
  tasks.limit_waits(patience, talk) catch e {
    if Clock.monotonic() - began >= patience { fail error.other("the daemon isn't answering") }
    fail e
  }
}

fn lost() -> Disconnected { Disconnected { why: "lost the connection to the daemon" } }

pub fn status(daemon: net.Host) -> Text {
  var link = connect(daemon, :status)
  link.read_reply<Report>().text
}
