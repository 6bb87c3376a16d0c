// Finds where a search with a window starts to read.
import ./history { LogFile }
import ./position { Mark, Position }
import ./sieve { Search, Sieve }
import ./source { Name, Source }
import ./tail { Tail, max_stride }

// Returns a position in the sources in `only`, or in all if that's empty. Each that was there when
// the search started gets a mark, so that a feed can tell if it has been replaced.
pub fn find<E>(
  dir: Path,
  sources: [Source],
  only: [Name],
  search: Search,
  source_now: fn(Name) -> Source fails E,
) -> Position {
  var start = Position {}
  for source in sources {
    if not only.is_empty() and not only.has(source.name) { continue }
    end = search.ends.sources.get(source.name) else continue
    seen = if search.window.last is some(count) {
      before_last(dir, source, search.sieve_for(source), count, () => source_now(source.name))
    } else {
      0
    }

    start.sources[source.name] = Mark { id: end.id, seen }
  }

  start
}

// Returns how many records come before the newest `count` that are selected, or 0 if there aren't
// that many. It counts a file at a time, newest first, so a small count reads little and a large
// one takes no more memory.
fn before_last<E>(
  dir: Path,
  source: Source,
  sieve: Sieve,
  count: Size,
  source_now: fn() -> Source fails E,
) -> Size {
  if count == 0 { return sieve.end }

  var needed = count
  for file in reverse source.history.files {
    numbers = selected_in(dir, source, file, sieve, source_now)
    if numbers.size >= needed { return numbers[numbers.size - needed] - 1 }
    needed -= numbers.size
  }

  0
}

// Returns the numbers of a file's selected records, of those that were there at the start.
fn selected_in<E>(
  dir: Path,
  source: Source,
  file: LogFile,
  sieve: Sieve,
  source_now: fn() -> Source fails E,
) -> List<Size> {
  last = min(file.last(), sieve.end)
  var tail = Tail(source.name, file.after, sieve), numbers = List<Size>(), seen = file.after
  while seen < last {
    tail.fill(dir, source, max_stride, source_now)
    passage = tail.next() else panic("a tail accounts for every record")
    numbers.append(passage.selected().filter(number => number <= last))
    seen = passage.last
  }

  numbers
}
