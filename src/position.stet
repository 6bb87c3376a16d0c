// A reader's place in the log. It counts records and not bytes, so rotation doesn't disturb it, and
// it counts for each source, so that what was dropped after it can be named exactly.
import error
import io
import json { Json }
import system
import ./pattern { Pattern }
import ./source { Name, Source }

// The reader has dealt with the first `seen` records of the source that has this id.
pub data Mark { id: Text, seen: Size }

// A source that has no mark is read from its start.
pub data Position { sources: Map<Name, Mark> = Map() }

// What a position's file holds. A position moves past records that don't match, so it's only good
// for the pattern that it was saved with.
data Bookmark { sources: Map<Name, Mark> = Map(), pattern: Pattern? = none }

Bookmark is Json { is_saved = true }

pub spec fn Position.seen(self, name: Name) -> Int { @sources.get(name)?.seen else 0 }

pub fn Position.seen_in_all(self) -> Int { @sources.map((_, mark) => mark.seen).sum() }

pub fn at_end(sources: [Source]) -> Position {
  Position {
    sources: Map.of(
      sources,
      each => (each.name, Mark { id: each.id, seen: each.history.received }),
    ),
  }
}

// Returns none if there's no such file yet.
pub fn load(file: Path, pattern: Pattern?) -> Position? {
  // A position is never used for another search, which would skip records that it matches.
  claim if succeeds and result is some(position) {
    last parse returned saved and saved.pattern == pattern and position.sources == saved.sources
  }

  text = io.read(file) catch io.Error { reason: :missing, .. } { return none }
  saved = parse(file, text)
  if saved.pattern != pattern {
    search = saved.pattern?.options() else "no --match"
    fail error.other(
      "{file.display()} belongs to another search, with {system.unquoted_line(search)}"
    )
  }

  Position { sources: saved.sources }
}

fn parse(file: Path, text: [u8]) -> Bookmark {
  json.decode_saved<Bookmark>(text) catch _ {
    fail error.other("{file.display()} doesn't hold a position")
  }
}

pub fn Position.save(self, file: Path, pattern: Pattern?) {
  io.save(file, "{json.encode(Bookmark { sources: @sources, pattern })}\n")
}
