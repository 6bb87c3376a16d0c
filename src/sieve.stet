// Decides which of a source's records and notices a reader is shown.
import ./log_format { Entry, stamp_of }
import ./pattern { Matcher }
import ./position { Position }
import ./source { Name, Source }
import ./verdicts { Verdicts }

// Chooses among the records that are there when a search starts. `takes_later` says whether the
// reader also wants all that come after those.
pub data Window {
  since: Moment? = none,
  until: Moment? = none,
  last: Size? = none,  // Of each source's records that are selected, only this many are shown.
  takes_later: Bool = true,
}

// `ends` is where the log ended when the search started. By default, a search selects everything.
pub data Search {
  matcher: Frozen<Matcher>? = none,
  window: Window = Window {},
  ends: Position = Position {},
  verdicts: Map<Name, Frozen<Verdicts>> = Map(),
}

// A search of one source, which had `end` records at the start. The times are written as in a file,
// so they sort as text.
pub data Sieve {
  matcher: Frozen<Matcher>? = none,
  since: List<u8>? = none,
  until: List<u8>? = none,
  end: Size = 0,
  takes_later: Bool = true,
  verdicts: Frozen<Verdicts>? = none,
}

pub fn Search.sieve_for(self, source: Source) -> Sieve {
  Sieve {
    matcher: @matcher,
    since: @window.since.map(moment => stamp_of(moment).into_bytes()),
    until: @window.until.map(moment => stamp_of(moment).into_bytes()),

    // If the source has been replaced since the start, all of its records came later.
    end: if @ends.sources.get(source.name) is some(mark) and mark.id == source.id {
      mark.seen
    } else {
      0
    },
    takes_later: @window.takes_later,
    verdicts: @verdicts.get(source.name),
  }
}

// Whether the window has room for the record with this number and time.
pub spec fn Sieve.admits(self, number: Int, time: [u8]) -> Bool {
  if number > @end { return @takes_later }
  (if @since is some(since) { since <= time }) and if @until is some(until) { time < until }
}

fn Sieve.is_early(self, time: [u8]) -> Bool { @since is some(since) and time < since }
fn Sieve.is_late(self, time: [u8]) -> Bool { @until is some(until) and time >= until }

pub fn Sieve.selects(self, entry: Entry) -> Bool {
  claim result == (@admits(entry.number, entry.time) and @matches(entry))
  claim if @matcher is none { result == @admits(entry.number, entry.time) }

  is_in_window = if entry.number > @end {
    @takes_later
  } else {
    not @is_early(entry.time) and not @is_late(entry.time)
  }

  is_in_window and @matches(entry)
}

fn Sieve.matches(self, entry: Entry) -> Bool {
  matcher = @matcher else return true
  @verdicts?.get(entry.number) else matcher.matches(entry.text)
}

// Returns whether the reader can't have wanted any of the gone records from number `after + 1` to
// number `last`. The times are those of the nearest readable records on either side, if any.
pub fn Sieve.rules_out(
  self,
  after: Size,
  last: Size,
  time_before: [u8]?,
  time_after: [u8]?,
) -> Bool {
  // Gone records that came after the start are named if later records are wanted. With no times to
  // go by, so are those from before it.
  claim if last > @end and @takes_later { not result }
  claim if after < @end and @since is none and @until is none { not result }

  if last > @end and @takes_later { return false }
  after >= @end
    or (time_before is some(before) and @is_late(before))
    or (time_after is some(next) and @is_early(next))
}

// Unless the clock was set back, no record that a ruled-out notice stands for was in the window.
pub proof fn hides_no_loss(
  sieve: Sieve,
  after: Size,
  last: Size,
  time_before: [u8]?,
  time_after: [u8]?,
  number: Int,
  time: [u8],
) {
  require after < number <= last
  require if time_before is some(before) { before <= time }
  require if time_after is some(next) { time <= next }
  claim if sieve.rules_out(after, last, time_before, time_after) { not sieve.admits(number, time) }
}
