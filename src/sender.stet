// The `send` command, which passes standard input to the daemon. It keeps each byte until the
// daemon has confirmed it, and sends it again if the connection breaks first.
import error
import io
import net
import sockets
import system
import tasks
import ./client { Disconnected, Link }
import ./outage { Outage }
import ./source { Name }
import ./wire { Input, Receipt }

// Input is gathered into batches, because each costs the daemon a sync.
const batch_bytes = 256 << 10
const batch_time = 10ms

// A record is taken to be complete once the input has been quiet for this long.
const quiet_time = 250ms

// A signal for a whole pipeline reaches this program too, before the service's last words do.
const grace_time = 5s

type Sender {
  outage: Outage,
  unsaved: List<u8> = [],  // what has been read, and the daemon hasn't confirmed
  sent: Size = 0,          // how much of that has been sent on this connection
  is_paused: Bool = false,
  has_ended: Bool = false,
  read_failure: io.Error? = none,
  input: ProofOnly<List<u8>> = proof_only([]),                   // all that has been read
  confirmed: ProofOnly<Tally> = proof_only(Tally { bytes: 0 }),  // the sum of the receipts
}
  // It keeps all that it has read, in order, but for as many bytes as the daemon has confirmed.
  claim 0 <= @confirmed.bytes <= @input.size and @unsaved == @input[@confirmed.bytes..]
  claim @sent <= @unsaved.size

spec data Tally { bytes: Int }

// Returns once the input has ended and all of it is saved.
pub fn send(daemon: net.Host, name: Name, patience: Duration) {
  sockets.receive_signals(
    [:term, :int, :hup],
    signals => tasks.cancel_when(
      () => send_all(daemon, name, patience),
      () => if signals.next() is not none { _ = tasks.sleep(grace_time) },
    ),
  )
}

fn send_all(daemon: net.Host, name: Name, patience: Duration) {
  claim if succeeds { last Sender.exchange returned true }

  var sender = Sender { outage: Outage(patience) }
  loop {
    sender.connect_and_send(daemon, name) catch Disconnected(cause) {
      if tasks.is_canceled() {
        fail error.other("stopped before all of the input was saved")
      }

      sender.outage.wait(cause)
      continue
    }

    if sender.read_failure is some(failure) { fail failure }
    return
  }
}

fn Sender.connect_and_send(edit self, daemon: net.Host, name: Name) {
  // The daemon forgets what it hadn't confirmed, so each connection begins with all of that.
  claim before Sender.exchange(sender, _) { Sender.exchange called or sender.sent == 0 }

  var link = client.connect(daemon, :write(name), @outage.patience)
  @sent = 0
  @is_paused = false
  while not @exchange(edit link) {}
}

// Sends one Input and waits for its receipt. Returns true if that was the last.
fn Sender.exchange(edit self, edit link: Link) -> Bool {
  claim before Sender.forget(_, saved_bytes) {
    last Link.receive<Receipt> returned receipt and saved_bytes == receipt.saved_bytes
  }

  claim Sender.forget.calls.size <= 1

  // What counts as sent is just what was sent.
  claim before Link.send<Input>(_, message) {
    last Sender.next_input returned next and message == next
  }

  claim before Link.receive<Receipt>(_) { Link.send<Input> returned _ }
  claim before Sender.forget(sender, _) { sender.sent == sender.unsaved.size }

  // It only finishes once the input has ended, and every byte of it is confirmed.
  claim if succeeds and result { @has_ended and @confirmed.bytes == @input.size }

  input = @next_input()
  link.send(input)
  @sent = @unsaved.size
  @is_paused = input is :pause

  receipt = link.receive<Receipt>()
  @forget(receipt.saved_bytes)

  // Bytes that the daemon is only holding don't show that it can save again.
  if receipt.saved_bytes > 0 or @is_paused and receipt.problem is none { @outage.end() }
  problem = receipt.problem else {
    if input is :end and not @unsaved.is_empty() {
      fail error.other("the daemon confirmed less than it was sent")
    }

    return input is :end
  }

  match problem {
    :too_many_sources | :folder_taken(_) => fail error.other("{problem}")
    :disk(_) | :stopping => fail Disconnected { why: "{problem}" }
  }
}

fn Sender.forget(edit self, saved_bytes: Size) {
  claim fails == (saved_bytes > old @sent)
  claim if succeeds {
    @unsaved == (old @unsaved)[saved_bytes..] and @sent == old @sent - saved_bytes
  } else {
    @unsaved == old @unsaved and @sent == old @sent
  }

  if saved_bytes > @sent {
    fail error.other("the daemon confirmed more than it was sent")
  }

  @unsaved.remove_range(0, saved_bytes)
  @sent -= saved_bytes
  @confirmed = proof_only(Tally { bytes: @confirmed.bytes + saved_bytes })
}

fn Sender.next_input(edit self) -> Input {
  claim @sent == old @sent and (old @unsaved).is_prefix_of(@unsaved)
  claim match result {
    :bytes(bytes) => bytes == @unsaved[@sent..]
    :pause => @sent == @unsaved.size
    :end => @sent == @unsaved.size and @has_ended
  }

  if @sent == @unsaved.size and not @has_ended {
    @read_within(if @is_paused { forever } else { quiet_time })
  }

  if @sent < @unsaved.size { :bytes(@unsaved[@sent..]) } else if @has_ended { :end } else { :pause }
}

// Reads a batch, unless nothing arrives within `patience`.
fn Sender.read_within(edit self, patience: Duration) {
  if not tasks.limit_waits(patience, () => @read_chunk()) { return }
  tasks.limit_waits(batch_time, () => {
    while @unsaved.size - @sent < batch_bytes and @read_chunk() {}
  })
}

fn Sender.read_chunk(edit self) -> Bool {
  claim Stdin.read.calls.size == 1
  claim every Stdin.read(_) returned answer {
    @input == old @input + if answer is :ok(chunk) { chunk } else { [] }
  }

  match Stdin.read(64 << 10) {
    :ok(chunk) => {
      @unsaved.extend(chunk)
      @input = proof_only(@input + chunk)
      return true
    }
    :timed_out | :canceled => {}
    :closed => @has_ended = true
    :failed(reason) => @stop_reading(reason)
    :malformed => @stop_reading(:other)
  }

  false
}

// What was read before the failure is still sent.
fn Sender.stop_reading(edit self, reason: system.FsError) {
  @has_ended = true
  @read_failure = io.Error { path: "standard input", reason }
}
