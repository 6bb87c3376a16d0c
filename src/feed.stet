// Merges the sources that one reader asked for into pages of text, oldest record first.
import ./notice { Notice }
import ./passage { Passage }
import ./position { Mark, Position }
import ./query { Selection }
import ./sieve { Search }
import ./source { Name, Source }
import ./tail { Tail, stride_near }

const page_bytes = 256 << 10

// How far a reader reads ahead, in all of its sources together.
const read_ahead_bytes = 2 << 20

// `position` is just after the last page. `tails` has an item for each source that the feed has
// met, in the store's order, which is none if the reader didn't ask for it.
pub type Feed {
  wanted: Selection,
  search: Search,
  pub readonly position: Position,
  tails: List<Tail?> = [],
}
  // The position is just where each tail has got to.
  claim if has_distinct_names(@tails) {
    every slot in @tails {
      if slot is some(tail) { @position.seen(tail.name) == tail.given() }
    }
  }

// True unless the store has two sources of one name.
spec fn has_distinct_names(tails: [Tail?]) -> Bool {
  every a, first in tails {
    every b, second in tails {
      if a != b and first is some(x) and second is some(y) { x.name != y.name }
    }
  }
}

pub fn Feed.new(
  take wanted: Selection,
  take position: Position,
  take search: Search = Search {},
) -> Feed {
  Feed { wanted, search, position }
}

// The text of the notices that `meet` has returned so far.
spec fn notices_given() -> [u8] {
  Feed.meet.calls.flat_map(call => if call.result is some(some(notice)) {
    notice.text()
  } else {
    []
  })
}

// And that of the passages from `next_passage`.
spec fn passages_given() -> [u8] {
  Feed.next_passage.calls.flat_map(call => if call.result is some(some(passage)) {
    passage.text()
  } else {
    []
  })
}

// Returns the next lines, or nothing if the reader has had all that `sources` count.
pub fn Feed.next_page<E>(
  edit self,
  dir: Path,
  sources: [Source],
  source_now: fn(Name) -> Source fails E,
) -> List<u8> {
  // A page is any notices of replaced logs, and then every passage that the position moved past.
  claim if succeeds { result == notices_given() + passages_given() }

  // It only says that there's no more once each tail has accounted for all of its source.
  claim if succeeds and result.is_empty() {
    every at, source in sources {
      @tails.get(at) is some(slot)
        and if slot is some(tail) { tail.given() >= source.history.received }
    }
  }

  var page = List<u8>()
  for source in sources[@tails.size..] {
    invariant page == notices_given()

    if @meet(source) is some(notice) { notice.add_to(edit page) }
  }

  stride = stride_near(read_ahead_bytes / max(@tails.count(slot => slot is not none), 1))
  while page.size < page_bytes {
    invariant page == notices_given() + passages_given()

    for at, source in sources {
      invariant every done in 0..at {
        @tails.get(done) is some(slot)
          and if slot is some(tail) and tail.peek() is none {
            tail.given() >= sources[done].history.received
          }
      }

      if edit @tails[at] is some(tail) {
        tail.fill(dir, source, stride, () => source_now(source.name))
      }
    }

    passage = @next_passage(sources) else break
    passage.add_to(edit page)
  }

  page
}

// Takes the oldest passage that's waiting, and moves the position past it.
fn Feed.next_passage(edit self, sources: [Source]) -> Passage? {
  claim if result is some(passage) and has_distinct_names(old @tails) {
    passage.after == (old @position).seen(passage.name)
      and passage.last == @position.seen(passage.name)
  }

  claim every name: Name {
    result?.name == name or @position.seen(name) == (old @position).seen(name)
  }

  claim if result is none {
    identical(self, old self) and every slot in @tails { slot?.peek() is none }
  }

  at = try @earliest()
  edit tail = @tails[at] else panic("the earliest source has a tail")
  passage = tail.next() else panic("the earliest source has a passage")
  @position.sources[passage.name] = Mark { id: sources[at].id, seen: passage.last }
  passage
}

// Starts on a source. Returns a notice if it can't go on from the reader's position.
fn Feed.meet(edit self, source: Source) -> Notice? {
  claim @tails.size == old @tails.size + 1
  claim @tails[old @tails.size]?.name
    == if @wanted.names.is_empty() or @wanted.names.has(source.name) { source.name } else { none }
  claim if result is none {
    identical(@position, old @position)
  } else {
    @position.seen(source.name) == 0
  }

  if not @wanted.includes(source.name) {
    @tails.push(none)
    return none
  }

  // If the source was deleted or restored from a backup, to trust the mark would skip records.
  is_replaced = @position.sources.get(source.name) is some(mark)
    and (mark.id != source.id or mark.seen > source.history.received)
  if is_replaced { _ = @position.sources.swap_remove(source.name) }

  @tails.push(
    Tail(source.name, @position.sources.get(source.name)?.seen else 0, @search.sieve_for(source))
  )
  if is_replaced { :replaced(source.name) } else { none }
}

// Returns the position of the tail whose next passage is the oldest.
fn Feed.earliest(self) -> Size? {
  claim if result is none {
    every slot in @tails { slot?.peek() is none }
  }

  var earliest: (Size, [u8])? = none
  for at, tail in @tails {
    passage = tail?.peek() else continue
    if earliest is some((_, time)) and time <= passage.time { continue }
    earliest = (at, passage.time)
  }

  earliest?.0
}
