// Merges the sources that one reader asked for into pages of text, oldest record first.
import ./position { Mark, Position }
import ./source { Name, Source }
import ./tail { Tail }

const page_bytes = 256 << 10

// `position` is just after the last page. `tails` has an item for each source that the feed has
// met, in the store's order, which is none if the reader didn't ask for it.
pub type Feed { only: List<Name>, pub readonly position: Position, tails: List<Tail?> = [] }

// Reads the sources in `only`, or all of them if that's empty.
pub fn Feed.new(take only: List<Name>, take position: Position) -> Feed { Feed { only, position } }

fn Feed.wants(self, source: Source) -> Bool { @only.is_empty() or @only.has(source.name) }

// Returns the next lines, or nothing if the reader has had all that `sources` count.
pub fn Feed.next_page<E>(
  edit self,
  dir: Path,
  sources: [Source],
  source_now: fn(Name) -> Source fails E,
) -> List<u8> {
  var page = List<u8>()
  for source in sources[@tails.size..] { @meet(source, edit page) }

  while page.size < page_bytes {
    for at, source in sources {
      if edit @tails[at] is some(tail) { tail.fill(dir, source, () => source_now(source.name)) }
    }

    at = @earliest() else break
    edit tail = @tails[at] else panic("the earliest source has a tail")
    passage = tail.next() else panic("the earliest source has a passage")
    page.extend(passage.text)
    @position.sources[sources[at].name] = Mark { id: sources[at].id, seen: passage.last }
  }

  page
}

fn Feed.meet(edit self, source: Source, edit page: List<u8>) {
  if not @wants(source) { return @tails.push(none) }

  mark = copy (@position.sources.get(source.name) else return @tails.push(Tail(source.name, 0)))
  if mark.id == source.id and mark.seen <= source.history.received {
    return @tails.push(Tail(source.name, mark.seen))
  }

  // The source was deleted or restored from a backup, and to trust the mark would skip records.
  page.extend("-- {source.name}: its log was replaced, so it's read from the start\n")
  _ = @position.sources.swap_remove(source.name)
  @tails.push(Tail(source.name, 0))
}

// Returns the position of the tail whose next passage is the oldest.
fn Feed.earliest(self) -> Size? {
  var earliest: (Size, [u8])? = none
  for at, tail in @tails {
    passage = tail?.peek() else continue
    if earliest is some((_, time)) and time <= passage.time { continue }
    earliest = (at, passage.time)
  }

  earliest?.0
}
