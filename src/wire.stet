// What the daemon and its clients say to each other. A message is its size on a line, and then its
// bytes. A client begins with a Request, and the daemon answers with Replies.
import bytes { Bytes }
import server/listener { Connection, EndReason }

pub type Request = status

pub type Reply = report(Text)

pub Request is Bytes
pub Reply is Bytes

pub fn send<T: Bytes<bytes.Anywhere>>(edit connection: Connection, message: T) {
  body = bytes.encode(message)
  connection.send(concat(["{body.size}\n", body]))
  connection.flush()
}

// The peer can't be trusted to speak this protocol, so anything else ends the connection.
pub fn receive<T: Bytes<bytes.Anywhere> + Owned>(
  edit connection: Connection,
  max_bytes: Size,
) -> T {
  size = connection.read_line(20).parse_digits(10) else fail EndReason.aborted
  if size > max_bytes { fail EndReason.too_long }
  bytes.try_decode<T>(connection.read_exact(size)) else fail EndReason.aborted
}
