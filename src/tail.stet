// Reads one source's records in order, and names each one that it can't show.
//
// No file stays open between calls, so a reader that stalls doesn't keep a trimmed file on disk.
import io
import tasks
import ./history { History, LogFile }
import ./log_format { Entry }
import ./notice { Loss }
import ./passage { Passage }
import ./sieve { Sieve }
import ./source { Name, Source }

const min_stride = 1 << 10
pub const max_stride = 64 << 10

// How many bytes of a file to read ahead.
pub type Stride = Int where min_stride <= it <= max_stride

pub fn stride_near(bytes: Int) -> Stride { bytes.clamp(min_stride, max_stride) }

pub type Tail {
  pub readonly name: Name,
  sieve: Sieve,
  covered: Size,         // the last record that a passage accounts for
  file_after: Size = 0,  // which file `offset` is in
  offset: Size = 0,
  passed: Size = 0,  // the last undamaged record before that
  passages: Deque<Passage> = Deque(),
  time_before: List<u8>? = none,  // that of the last readable record before the passages
}
  // The passages that are waiting leave no gap, and don't overlap.
  claim every at in 1..@passages.size { @passages[at].after == @passages[at - 1].last }
  claim if @passages.size > 0 { @passages[@passages.size - 1].last == @covered }
  claim every passage in @passages { passage.name == @name }
  claim every passage in @passages { not passage.is_ruled_out() }

// The last record that `next` has accounted for.
pub spec fn Tail.given(self) -> Int {
  if @passages.size > 0 { @passages[0].after } else { @covered }
}

// Starts with the record after number `seen`.
pub fn Tail.new(name: Name, seen: Size, take sieve: Sieve = Sieve {}) -> Tail {
  claim result.name == name and result.given() == seen

  Tail { name, sieve, covered: seen }
}

pub fn Tail.peek(self) -> read Passage? { @passages.first() }

pub fn Tail.next(edit self) -> Passage? {
  // Each passage begins just where the one before it ended.
  claim if result is some(passage) {
    passage.name == @name and passage.after == (old self).given() and passage.last == @given()
  } else {
    @given() == (old self).given()
  }

  // It's the first that was waiting, unless that's a notice that the sieve rules out.
  claim if result is some(passage) {
    if passage.is_ruled_out() {
      (old @passages)[0].is_notice()
        and @sieve.rules_out(passage.after, passage.last, old @time_before, @time_after())
    } else {
      passage == (old @passages)[0]
    }
  }

  var passage = try @passages.pop_front()
  if not passage.is_notice() {
    @time_before = passage.time
  } else if @sieve.rules_out(passage.after, passage.last, @time_before, @time_after()) {
    passage.rule_out()
  }

  passage
}

// Returns the time of the first readable record that's waiting.
fn Tail.time_after(self) -> [u8]? {
  for passage in @passages {
    if not passage.is_notice() { return passage.time }
  }

  none
}

// With `since`, a notice can't be judged until the record after it has been read.
fn Tail.needs_more(self) -> Bool {
  newest = @passages.last() else return true
  newest.is_notice() and @sieve.since is not none
}

// Reads until there's a passage, unless all of `source` is covered. Those books may be out of date
// by now, so if a file is missing, `source_now` is asked for newer ones.
pub fn Tail.fill<E>(
  edit self,
  dir: Path,
  source: Source,
  stride: Stride,
  source_now: fn() -> Source fails E,
) {
  claim @name == old @name and @given() == (old self).given()
  claim if succeeds and @peek() is none { @given() >= source.history.received }

  var newer: History? = none
  while @needs_more() and @covered < source.history.received {
    books = newer else source.history
    if @covered < books.dropped {
      @report(books.dropped, :dropped)
      continue
    }

    file = copy books.files[books.files.partition_point(each => each.last() <= @covered)]
    @read_stride(dir, source, file, stride) catch io.Error { reason: :missing, .. } {
      current = source_now().history
      was_trimmed = current.dropped > file.after
      if was_trimmed { newer = current } else { @report(file.last(), :unreadable) }
    }

    _ = tasks.yield_now()
  }
}

// Takes the records in the file's next `stride` bytes. Only the last of them may end beyond that.
fn Tail.read_stride(edit self, dir: Path, source: Source, file: LogFile, stride: Stride) {
  claim @name == old @name and @given() == (old self).given()
  claim before Tail.show(_, entry) {
    last log_format.parse returned some(parsed) and entry == parsed
  }

  opened = io.open(source.full_path(dir, file.after))
  if @file_after != file.after {
    (@file_after, @offset, @passed) = (file.after, 0, file.after)
  }

  // Only a wide window tells damage from a record that goes on beyond the stride.
  var window = @read_window(opened, file, stride)
  is_wide = log_format.parse(window) is none
  if is_wide {
    window = @read_window(opened, file, stride + log_format.max_entry_bytes)
  }

  if window.is_empty() { return @report(file.last(), :unreadable) }

  var at = 0
  while at < min(stride, window.size) {
    entry = log_format.parse(window[at..]) else {
      if not is_wide { break }
      at += log_format.skip_to_record(window[at..], @passed, stride - at)
      continue
    }

    at += entry.size
    if entry.number <= file.last() { @passed = entry.number }
    if @covered < entry.number <= file.last() { @show(entry) }
  }

  @offset += at
}

fn Tail.read_window(self, opened: io.File, file: LogFile, max_bytes: Size) -> List<u8> {
  var window = List.filled((file.bytes - @offset).clamp(0, max_bytes), u8(0))
  window.truncate(opened.read_at(@offset, edit window))
  window
}

fn Tail.show(edit self, entry: Entry) {
  proved require entry.number > @covered and not entry.time.is_empty()
  claim @name == old @name and @given() == (old self).given() and @covered == entry.number
  claim @passages.size > 0
    and @passages[@passages.size - 1].records().last() is some(shown)
    and if @sieve.selects(entry) { shown == entry.text } else { shown is none }

  if entry.number > @covered + 1 { @report(entry.number - 1, :unreadable) }
  is_selected = @sieve.selects(entry)
  if @passages.last() is some(latest) and latest.time == entry.time {
    @passages[@passages.size - 1].add(entry, is_selected)
  } else {
    @passages.push_back(Passage.of(@name, entry, is_selected))
  }

  @covered = entry.number
}

// Says what became of the records after the ones that are covered, up to number `last`.
fn Tail.report(edit self, last: Size, loss: Loss) {
  require last > @covered

  @passages.push_back(Passage.notice(@name, @covered, last, loss))
  @covered = last
}
