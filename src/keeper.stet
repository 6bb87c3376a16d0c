// The one task that owns the store. Connections ask it to act, and it never touches a socket, so no
// client can hold it up or see a change that's half made.
import io
import tasks
import server/listener { EndReason }
import server/mailbox
import ./grouping { Record }
import ./source { Name, Source }
import ./store { Store }
import ./wire { Problem }

// Writers keep trying while the disk fails, and a line for each try could fill another disk.
const complaint_interval = 1m

// The books at one moment. All that they count is durable.
pub data View { sources: List<Source>, shares: List<Size> }

pub type Saving = received(Size) | failed(Problem)

pub type Job = look | receive(name: Name, batch: Frozen<List<Record>>, from: Size)
pub type Outcome = view(View) | saving(Saving)

pub shared port Jobs = mailbox.Mailbox<Job, Outcome>

// Does jobs until it's canceled.
pub fn run(edit log: Store) {
  var next_complaint = Clock.monotonic()
  mailbox.serve(Jobs, job => match job {
    :look => :view(View { sources: log.sources, shares: log.shares() })
    :receive(name, batch, from) => {
      saving = store_records(edit log, name, batch[from..])
      if saving is :failed(problem) and Clock.monotonic() >= next_complaint {
        Log.line("{name}: {problem}")
        next_complaint = Clock.monotonic() + complaint_interval
      }

      :saving(saving)
    }
  })
}

fn store_records(edit log: Store, name: Name, records: [Record]) -> Saving {
  :received(log.receive(name, records, Clock.now())) catch e {
    match e {
      store.TooManySources(_) => :failed(:too_many_sources)
      io.Error(failure) => :failed(:disk(failure.unquoted()))
    }
  }
}

// Stores some of the records from position `from` on, as `Store.receive` does.
pub fn receive(name: Name, batch: Frozen<List<Record>>, from: Size) -> Saving {
  :saving(saving) = ask(:receive(name, batch, from)) else panic("the outcome suits the job")
  saving
}

pub fn look() -> View {
  :view(view) = ask(:look) else panic("the outcome suits the job")
  view
}

// A call only fails if its connection is being shut down.
fn ask(take job: Job) -> Outcome {
  mailbox.call(Jobs, job) catch _ { fail EndReason.aborted }
}
