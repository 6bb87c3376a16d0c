// The one task that owns the store. Connections ask it to act, and it never touches a socket, so no
// client can hold it up or see a change that's half made.
import io
import tasks
import server/listener { EndReason }
import server/mailbox
import ./grouping { Record }
import ./lease { Lease }
import ./ownership { NotOurs }
import ./source { Name, Source }
import ./store { Store }
import ./wire { Problem }

// Writers keep trying while the disk fails, and a line for each try could fill another disk.
const complaint_interval = 1m

// The books at one moment, and which folder they're of. All that they count is durable.
pub data View { version: Int, folder: io.Stat, sources: List<Source>, shares: List<Size> }

pub type Saving = received(Size) | failed(Problem)

pub type Job = look | settle(Name) | receive(name: Name, batch: Frozen<List<Record>>, from: Size)

pub type Outcome =
  | view(Frozen<View>)
  | settled(Source)
  | disk_failed(io.Error)
  | not_ours(NotOurs)
  | saving(Saving)

pub shared port Jobs = mailbox.Mailbox<Job, Outcome>

// Counts the changes to the store, and wakes the readers that follow it.
pub shared port Changes = ChangeCounter { count, add }
pub const changed = tasks.Notify.new()

pub type ChangeCounter { total: Int }

pub fn ChangeCounter.new() -> ChangeCounter { ChangeCounter { total: 0 } }
fn ChangeCounter.count(self) -> Int { @total }

fn ChangeCounter.add(edit self) {
  @total += 1
  changed.wake_all()
}

// Does jobs until it's canceled.
pub fn run(edit log: Store, edit lease: Lease) {
  claim never uses network

  var next_complaint = Clock.monotonic()

  // All readers share it, so many cost the writers no more than one.
  var view = view_of(log, lease)
  mailbox.serve(Jobs, job => match job {
    :look => {
      if view.version != Changes.count() { view = view_of(log, lease) }
      :view(view)
    }
    :settle(name) => :settled(log.settled(name)) catch e {
      match e {
        NotOurs(taken) => :not_ours(taken)
        io.Error(failure) => :disk_failed(failure)
      }
    }
    :receive(name, batch, from) => {
      saving = store_records(edit log, edit lease, name, batch[from..])
      Changes.add()  // Even a failure may have trimmed something.
      if saving is :failed(problem) and Clock.monotonic() >= next_complaint {
        Log.line("{name}: {problem}")
        next_complaint = Clock.monotonic() + complaint_interval
      }

      :saving(saving)
    }
  })
}

fn view_of(log: Store, lease: Lease) -> Frozen<View> {
  Frozen.of(View {
    version: Changes.count(),
    folder: lease.folder,
    sources: log.sources,
    shares: log.shares(),
  })
}

fn store_records(edit log: Store, edit lease: Lease, name: Name, records: [Record]) -> Saving {
  claim Store.receive.calls.size == if Lease.renew returned _ { 1 } else { 0 }
  claim before Store.receive(_, source, given, _) { source == name and given == records }
  claim if result is :received(count) { last Store.receive returned taken and count == taken }

  lease.renew(edit log) catch e { return :failed(:disk("{e}")) }
  :received(log.receive(name, records, Clock.now())) catch e {
    match e {
      store.TooManySources(_) => :failed(:too_many_sources)
      NotOurs(taken) => :failed(problem_for(name, taken))
      io.Error(failure) => :failed(:disk(failure.unquoted()))
    }
  }
}

// A writer gives up if the folder that's taken is its own. A neighbor's was only met in making
// room, and its records now count as dropped, so that writer should try again, as after a disk's
// failure.
fn problem_for(writer: Name, taken: NotOurs) -> Problem {
  if taken.name == writer { :folder_taken("{taken}") } else { :disk("{taken}") }
}

// Stores some of the records from position `from` on, as `Store.receive` does.
pub fn receive(name: Name, batch: Frozen<List<Record>>, from: Size) -> Saving {
  :saving(saving) = ask(:receive(name, batch, from)) else panic("the outcome suits the job")
  saving
}

pub fn look() -> Frozen<View> {
  :view(view) = ask(:look) else panic("the outcome suits the job")
  view
}

// Asks `Store.settled`, and fails as it does.
pub fn settled(name: Name) -> Source {
  match ask(:settle(name)) {
    :settled(source) => source
    :disk_failed(failure) => fail failure
    :not_ours(taken) => fail taken
    :view(_) | :saving(_) => panic("the outcome suits the job")
  }
}

// A call only fails if its connection is being shut down.
fn ask(take job: Job) -> Outcome {
  mailbox.call(Jobs, job) catch _ { fail EndReason.aborted }
}
