// A client's connection to the daemon.
import bytes { Bytes }
import net
import server/listener { Connection }
import ./wire { Report, Request }

// The largest that the connection allows. The daemon is trusted to send less.
const max_reply_bytes = 1 << 40

// The daemon can't be reached, or has ended the connection. It's worth trying again.
pub data Disconnected { why: Text }

Disconnected is Shown {
  fn text(self) -> Text { @why }
}

pub type Link { socket: net.Conn, connection: Connection }

pub fn connect(daemon: net.Host, request: Request) -> Link {
  socket = net.connect(daemon, 0) catch e {
    fail Disconnected { why: "can't reach the daemon: {e}" }
  }

  connection = listener.wrap_outgoing(socket.id(), forever)
  var link = Link { socket, connection }
  link.send(request)
  link
}

pub fn Link.send<T: Bytes<bytes.Anywhere>>(edit self, message: T) {
  wire.send(edit @connection, message) catch _ { fail lost() }
}

pub fn Link.receive<T: Bytes<bytes.Anywhere> + Owned>(edit self) -> T {
  wire.receive<T>(edit @connection, max_reply_bytes) catch _ { fail lost() }
}

fn lost() -> Disconnected { Disconnected { why: "lost the connection to the daemon" } }

pub fn status(daemon: net.Host) -> Text {
  var link = connect(daemon, :status)
  link.receive<Report>().text
}
