// Finds where a search with a window starts to read.
import ./history { LogFile }
import ./position { Mark, Position }
import ./query { Selection }
import ./sieve { Search, Sieve }
import ./source { Name, Source }
import ./tail { Tail, max_stride }
import ./verdicts { Span, Verdicts }

// How many spans a search remembers, in all of its sources together.
const max_spans = 64 << 10

// Returns a position in the `wanted` sources. Each that was there when the search started gets a
// mark, so that a feed can tell if it has been replaced.
pub fn find<E>(
  dir: Path,
  sources: [Source],
  wanted: Selection,
  edit search: Search,
  source_now: fn(Name) -> Source fails E,
) -> Position {
  var start = Position {}
  for source in sources {
    if not wanted.includes(source.name) { continue }
    id = copy search.ends.sources.get(source.name)?.id else continue
    var seen = 0
    if search.window.last is some(count) {
      var verdicts = Verdicts(max_spans / sources.size)
      sieve = search.sieve_for(source)
      seen = before_last(dir, source, sieve, count, edit verdicts, () => source_now(source.name))
      search.verdicts[source.name] = Frozen.of(verdicts)
    }

    start.sources[source.name] = Mark { id, seen }
  }

  start
}

// Returns how many records come before the newest `count` that are selected, or 0 if there aren't
// that many. It counts a file at a time, newest first, so a small count reads little and a large
// one takes no more memory.
fn before_last<E>(
  dir: Path,
  source: Source,
  sieve: Sieve,
  count: Size,
  edit verdicts: Verdicts,
  source_now: fn() -> Source fails E,
) -> Size {
  if count == 0 { return sieve.end }

  var needed = count
  for file in reverse source.history.files {
    if needed > file.last() - source.history.dropped { break }
    for span in reverse spans_in(dir, source, file, sieve, source_now) {
      verdicts.add(span)
      if not span.is_selected { continue }
      if span.last - span.after >= needed { return span.last - needed }
      needed -= span.last - span.after
    }
  }

  0
}

// Judges a file's readable records, of those that were there at the start.
fn spans_in<E>(
  dir: Path,
  source: Source,
  file: LogFile,
  sieve: Sieve,
  source_now: fn() -> Source fails E,
) -> List<Span> {
  last = min(file.last(), sieve.end)
  var tail = Tail(source.name, file.after, sieve), spans = List<Span>(), seen = file.after
  while seen < last {
    tail.fill(dir, source, max_stride, source_now)
    passage = tail.next() else panic("a tail accounts for every record")
    passage.add_spans_to(edit spans, last)
    seen = passage.last
  }

  spans
}
