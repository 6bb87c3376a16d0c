// Decides which of a source's records a reader is shown.
import ./log_format { Entry }
import ./pattern { Matcher }

// As it's first made, it lets everything through.
pub data Sieve { matcher: Frozen<Matcher>? = none }

pub fn Sieve.selects(self, entry: Entry) -> Bool { @matcher?.matches(entry.text) else true }
