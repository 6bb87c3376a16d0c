// A client's connection to the daemon.
import net
import server/listener { Connection }
import ./wire { Reply, Request }

// The largest that the connection allows. The daemon is trusted to send less.
const max_reply_bytes = 1 << 40

// The daemon can't be reached, or it went away.
pub data Disconnected { why: Text }

Disconnected is Shown {
  fn text(self) -> Text { @why }
}

pub type Link { socket: net.Conn, connection: Connection }

pub fn connect(daemon: net.Host, request: Request) -> Link {
  socket = net.connect(daemon, 0) catch e {
    fail Disconnected { why: "can't reach the daemon: {e}" }
  }

  connection = listener.wrap_outgoing(socket.id(), forever)
  var link = Link { socket, connection }
  wire.send(edit link.connection, request) catch _ { fail lost() }
  link
}

pub fn Link.receive(edit self) -> Reply {
  wire.receive<Reply>(edit @connection, max_reply_bytes) catch _ { fail lost() }
}

fn lost() -> Disconnected { Disconnected { why: "lost the connection to the daemon" } }

pub fn status(daemon: net.Host) -> Text {
  var link = connect(daemon, :status)
  :report(table) = link.receive()
  table
}
