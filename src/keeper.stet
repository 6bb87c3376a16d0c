// The one task that owns the store. Connections ask it to act, and it never touches a socket, so no
// client can hold it up or see a change that's half made.
import tasks
import server/listener { EndReason }
import server/mailbox
import ./source { Source }
import ./store { Store }

// The books at one moment. All that they count is durable.
pub data View { sources: List<Source>, shares: List<Size> }

pub type Job = look
pub type Outcome = view(View)

pub shared port Jobs = mailbox.Mailbox<Job, Outcome>

// Does jobs until it's canceled.
pub fn run(edit log: Store) {
  mailbox.serve(Jobs, job => match job {
    :look => :view(View { sources: log.sources, shares: log.shares() })
  })
}

pub fn look() -> View {
  :view(view) = ask(:look)
  view
}

// A call only fails if its connection is being shut down.
fn ask(take job: Job) -> Outcome {
  mailbox.call(Jobs, job) catch _ { fail EndReason.aborted }
}
