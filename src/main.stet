// The command line. `serve` is the daemon, and the other commands are its clients.
import cli
import io
import net
import settings
import system
import ./client
import ./daemon
import ./pattern { Needle, Pattern }
import ./query { Query, Selection, Start }
import ./reader
import ./sender
import ./sieve { Window }
import ./source { Name }
import ./store { Policy }
import ./when { When }

// Nothing trims a source but the two functions whose claims say when they may.
claim never uses source.Source.trim except [store.open, store.Store.receive]

// Collects many programs' logs in a limited amount of disk.
data Logsink {
  socket: cli.File,  // the daemon's Unix socket
  command: Command,
}

type Command =
  | serve(Serve)                     // run the daemon
  | send(source: Name, Send)         // add standard input to the log, under this source's name
  | read(sources: List<Name>, Read)  // print the log, or just these sources
  | status                           // count each source's records: received, kept and dropped

data Serve {
  dir: cli.File,                   // the folder for the log
  limit: ByteCount,                // the most that its files may hold, such as 500M
  share: List<(Name, ByteCount)>,  // fix a source's share; the others split the rest equally
}
  where Map.of_pairs(share).size == share.size, "--share names a source twice",
    share.sum(((_, size)) => size.bytes) <= limit.bytes, "the shares add up to more than --limit"

data Send {
  wait: Duration?,  // give up if the daemon is away for this long, and not just wait for it
}

data Read {
  follow: Bool,  // go on printing records as they arrive
  new: Bool,  // start at the end of the log, unless there's a saved position
  position: cli.File?,  // resume from the position in this file, and save it there
  since: When?,  // just records saved at or after this time, or this long ago, such as 15m
  until: When?,  // just records saved before this time
  texts: List<cli.AnyText>,  // just records that contain this text, or any of several
  ignore_case: Bool,  // let A to Z match a to z
  last: Size?,  // of the records that those select, just each source's newest N
  raw: Bool,  // print just the records' text, with any notices on standard error
}
  where texts.all(text => not text.text().is_empty()), "--match can't be empty",
    not (ignore_case and texts.is_empty()), "--ignore-case needs --match",
    until is none or not (follow or position is not none),
    "--until can't go with --follow or --position",
    not new or (since is none and until is none and last is none),
    "--new can't go with --since, --until or --last"

Read is cli.Cli {
  follow as "-f --follow",
  position as "--position FILE",
  since as "--since TIME",
  until as "--until TIME",
  texts as "--match TEXT",
  last as "--last N"
}

Send is cli.Cli { wait as "--wait DURATION" }
Logsink is cli.Cli { socket as "-s --socket PATH", command as "COMMAND" }

Serve is cli.Cli {
  dir as "--dir FOLDER", limit as "--limit SIZE", share as "--share SOURCE=SIZE"
}

data ByteCount { bytes: Size }

ByteCount is Shown {
  fn text(self) -> Text { "{@bytes}" }
}

ByteCount is FromText {
  misfit = "must be a size, such as 4096, 64K or 2G"

  fn read(text: Str) -> ByteCount? {
    ByteCount { bytes: try Size.of(try settings.SizeBase.binary.parse_size(text)) }
  }
}

fn Serve.policy(self) -> Policy {
  Policy { limit: @limit.bytes, fixed_shares: Map.of(@share, ((name, size)) => (name, size.bytes)) }
}

fn Read.query(self, names: [Name], now: Moment) -> Query {
  Query { sources: Selection { names }, start: @start(now), follow: @follow, pattern: @pattern() }
}

// Returns where to start if there's no saved position.
fn Read.start(self, now: Moment) -> Start {
  if @new { return :log_end }
  if @since is none and @until is none and @last is none { return :log_start }

  (since, until) = (@since?.moment(now), @until?.moment(now))
  if since is some(from) and until is some(to) and from > to {
    fail cli.invalid("logsink", "--since is later than --until")
  }

  :new_window(Window { since, until, last: @last, takes_later: @follow or @position is not none })
}

fn Read.pattern(self) -> Pattern? {
  if @texts.is_empty() { return none }
  Pattern { texts: Set.of(@texts.map(text => Needle(text.text()))), ignore_case: @ignore_case }
}

fn Read.form(self) -> reader.Form {
  if @raw { :raw } else { :labeled }
}

fn dispatch(options: Logsink) {
  socket = net.socket_at(options.socket.path())
  match options.command {
    :serve(serve) => daemon.serve(socket, serve.dir.path(), serve.policy())
    :send(name, send) => sender.send(socket, name, send.wait else forever)
    :read(names, read) => {
      reader.read(socket, read.query(names, Clock.now()), read.position?.path(), read.form())
    }
    :status => io.write_stdout(client.status(socket))
  }
}

fn main() -> u8 {
  options = cli.read<Logsink>("logsink") catch e { return cli.report(e) }
  dispatch(options) catch e {
    if e is cli.Error(wrong) { return cli.report(wrong) }
    if e is io.Error(failure) and failure.reason is :closed { return 141 }  // as after `| head`
    return io.report(1, "logsink: {system.unquoted_line("{e}")}")
  }

  0
}
