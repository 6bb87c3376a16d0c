// Reads one source's records in order, and names each one that it can't show.
//
// No file stays open between calls, so a reader that stalls doesn't keep a trimmed file on disk.
import io
import tasks
import ./history { History, LogFile }
import ./log_format { Entry }
import ./source { Source }

const stride_bytes = 64 << 10

// Lines for a reader, which account for the source's records up to number `last`. They're either
// records that arrived at one `time`, or a notice, whose time is empty so that it sorts first.
pub data Passage { time: List<u8> = [], last: Size, text: List<u8> }

table Loss   | word: Str {
  dropped    | "dropped"
  unreadable | "unreadable"
}

pub type Tail {
  covered: Size,         // the last record that a passage accounts for
  file_after: Size = 0,  // which file `offset` is in
  offset: Size = 0,
  passages: Deque<Passage> = Deque(),
}

// Starts with the record after number `seen`.
pub fn Tail.new(seen: Size) -> Tail { Tail { covered: seen } }

pub fn Tail.peek(self) -> read Passage? { @passages.first() }
pub fn Tail.next(edit self) -> Passage? { @passages.pop_front() }

// Reads until there's a passage, unless all of `source` is covered. Those books may be out of date
// by now, so if a file is missing, `source_now` is asked for newer ones.
pub fn Tail.fill<E>(edit self, dir: Path, source: Source, source_now: fn() -> Source fails E) {
  var newer: History? = none
  while @passages.is_empty() and @covered < source.history.received {
    books = newer else source.history
    if @covered < books.dropped { return @report(source, books.dropped, :dropped) }

    file = copy books.files[books.files.partition_point(each => each.last() <= @covered)]
    @read_stride(dir, source, file) catch io.Error { reason: :missing, .. } {
      current = source_now().history
      was_trimmed = current.dropped > file.after
      if not was_trimmed { return @report(source, file.last(), :unreadable) }
      newer = current
    }

    _ = tasks.yield_now()
  }
}

// Takes the records that begin in the file's next `stride_bytes`.
fn Tail.read_stride(edit self, dir: Path, source: Source, file: LogFile) {
  opened = io.open(source.path(dir, file.after))
  if @file_after != file.after { (@file_after, @offset) = (file.after, 0) }

  wanted = (file.bytes - @offset).clamp(0, stride_bytes + log_format.max_entry_bytes)
  var window = List.filled(wanted, u8(0))
  window.truncate(opened.read_at(@offset, edit window))
  if window.is_empty() { return @report(source, file.last(), :unreadable) }

  var at = 0
  while at < min(stride_bytes, window.size) {
    entry = log_format.parse(window[at..]) else {
      at += log_format.skip_damage(window[at..])
      continue
    }

    at += entry.size
    if @covered < entry.number <= file.last() { @show(source, entry) }
  }

  @offset += at
}

// Every line gets a prefix, so that no text can pass for a notice or for another source's record.
fn Tail.show(edit self, source: Source, entry: Entry) {
  if entry.number > @covered + 1 { @report(source, entry.number - 1, :unreadable) }
  if not (@passages.last() is some(latest) and latest.time == entry.time) {
    @passages.push_back(Passage { time: entry.time, last: entry.number, text: [] })
  }

  edit passage = @passages[@passages.size - 1]
  label = " {source.name} {entry.number} "
  var marker = "| "
  for line in entry.text.split('\n') {
    for part in [entry.time, label.bytes, marker.bytes, line] { passage.text.extend(part) }
    passage.text.push('\n')
    marker = "+ "
  }

  passage.last = entry.number
  @covered = entry.number
}

// Says what became of the records after the ones that are covered, up to number `last`.
fn Tail.report(edit self, source: Source, last: Size, loss: Loss) {
  require last > @covered

  count = last - @covered
  noun = if count == 1 { "record" } else { "records" }
  notice = "-- {source.name}: {count} {noun} {loss.word} ({@covered + 1} to {last})\n"
  @passages.push_back(Passage { last, text: notice.into_bytes() })
  @covered = last
}
