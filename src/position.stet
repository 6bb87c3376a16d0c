// A reader's place in the log. It counts records and not bytes, so rotation doesn't disturb it, and
// it counts for each source, so that what was dropped after it can be named exactly.
import error
import io
import json { Json }
import ./source { Name, Source }

// The reader has dealt with the first `seen` records of the source that has this id.
pub data Mark { id: Text, seen: Size }

// A source that has no mark is read from its start.
pub data Position { sources: Map<Name, Mark> = Map() }

Position is Json { is_saved = true }

pub spec fn Position.seen(self, name: Name) -> Int { @sources.get(name)?.seen else 0 }

pub fn at_end(sources: [Source]) -> Position {
  Position {
    sources: Map.of(
      sources,
      each => (each.name, Mark { id: each.id, seen: each.history.received }),
    ),
  }
}

// Returns none if there's no such file yet.
pub fn load(file: Path) -> Position? {
  text = io.read(file) catch io.Error { reason: :missing, .. } { return none }
  json.decode_saved<Position>(text) catch _ {
    fail error.other("{file.display()} doesn't hold a position")
  }
}

pub fn Position.save(self, file: Path) { io.save(file, "{json.encode(self)}\n") }
