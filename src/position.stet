// A reader's place in the log. It counts records and not bytes, so rotation doesn't disturb it, and
// it counts for each source, so that what was dropped after it can be named exactly.
import ./source { Name }

// The reader has dealt with the first `seen` records of the source that has this id.
pub data Mark { id: Text, seen: Size }

// A source that has no mark is read from its start.
pub data Position { sources: Map<Name, Mark> = Map() }
