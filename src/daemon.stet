// The daemon: it opens the log, and serves each client of the socket in a task of its own.
import error
import net
import semaphore
import system
import tasks
import unicode
import server/listener { Connection, EndReason }
import server/mailbox
import ./intake
import ./keeper { ChangeCounter, Changes, Jobs, View }
import ./lease
import ./outlet { Readers }
import ./store { Policy }
import ./wire { Report, Request }

const options = listener.Options {
  shutdown_timeout: 10s,
  memory_per_connection: 2 << 20,

  // Or else a writer that connects would wait in line behind a crowd of long searches.
  queues_new_callers: false,
}

// Runs until SIGTERM.
pub fn serve(socket: net.Host, dir: Path, policy: Policy) {
  claim if succeeds { last store.Store.close returned true }

  var (held, log) = lease.open_log(dir, policy)

  // A reader that stalls keeps its connection, so half of them are kept for writers.
  max_readers = options.effective_max_connections() / 2
  with Jobs = mailbox.new(),
      Changes = ChangeCounter(),
      Readers = semaphore.Semaphore.new(max_readers) {
    (_, has_listened) = tasks.race(
      () => keeper.run(edit log, edit held),
      () => listener.serve(
        socket,
        0,
        options,
        _ => Console.line("ready"),
        connection => serve_client(edit connection, dir),
        (_, _) => {},
      ),
    )
    if not has_listened { fail error.other("can't listen on the socket") }
  }

  held.renew(edit log) catch e {
    fail error.other("stopped before any source's count was saved: {system.unquoted_line("{e}")}")
  }

  if not log.close() {
    fail error.other("stopped before every source's count was saved")
  }
}

fn serve_client(edit connection: Connection, dir: Path) {
  connection.mark_idle()
  match wire.receive<Request>(edit connection, wire.max_request_bytes) {
    :write(name) => intake.serve_writer(edit connection, name)
    :read(flat) => outlet.serve_reader(edit connection, dir, flat.query())
    :status => wire.send(edit connection, Report { text: status_table(keeper.look()) })
  }
}

fn status_table(view: View) -> Text {
  var rows = List<List<Text>>()
  for at, source in view.sources {
    books = source.history
    counts: [Int] = [books.received, books.kept(), books.dropped, books.bytes, view.shares[at]]
    rows.push([copy source.name] + counts.map(count => "{count}"))
  }

  rows.sort()
  rows.insert(0, ["SOURCE", "RECEIVED", "KEPT", "DROPPED", "BYTES", "SHARE"])
  unicode.format_table(rows, [:left, :right, :right, :right, :right, :right])
}
