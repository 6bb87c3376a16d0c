// Compares searches with a slow model, which applies the rules to the lines of a plain read.
import io
import system { FakeDisk, FakeLog }
import ./disks { dir, new_store }
import ./feed { Feed }
import ./lines { Line, parse_lines }
import ./pattern { Matcher, Needle, Pattern }
import ./position { Position }
import ./query { Selection }
import ./samples { noon }
import ./sieve { Search, Window }
import ./source { Name, Source }
import ./start
import ./store { Store }

with Fs, Disk, FileInfo, FileControl = FakeDisk.new(), Log = FakeLog.new()

type Writer = api | web
type Word = good | bad
type Second = Int where 0 <= it <= 5
type Count = Int where 0 <= it <= 12
type Words = List<Word> where 1 <= it.size <= 4

// The clock may go either way between writes.
data Write { writer: Writer, second: Second, words: Words }
type Writes = List<Write> where it.size <= 16

// Each harm is to one of the files that there are.
type Harm = change(file: u8, byte: u16) | remove(file: u8)
type Harms = List<Harm> where it.size <= 4

data Options { since: Second?, until: Second?, last: Count?, word: Word? }

fn moment(second: Second) -> Moment { noon + 1s * second }

// A file has room for five records, and the log for about 20.
fn open_log() -> Store { new_store(20_000) }

fn write_all(edit log: Store, writes: [Write]) {
  for write in writes {
    for word in write.words {
      record = "{word.name}{"x".repeat(900)}".into_bytes()
      _ = log.receive(write.writer.name, [record], moment(write.second))
    }
  }
}

fn do_harm(harm: Harm) {
  paths = Fs.files.keys().filter(path => path.ends_with(".log") and Fs.files[path].size > 0)
  if paths.is_empty() { return }
  match harm {
    :change(file, byte) => {
      edit bytes = Fs.files[paths[Int(file) % paths.size]]
      bytes[Int(byte) % bytes.size] = 0
    }
    :remove(file) => io.remove(system.any_path(paths[Int(file) % paths.size]))
  }
}

fn next_lines(edit feed: Feed, view: [Source], edit log: Store) -> List<Line> {
  parse_lines(feed.next_page(dir, view, name => log.settled(name)))
}

fn read_plainly(edit log: Store) -> List<Line> {
  var feed = Feed(Selection {}, Position {})
  next_lines(edit feed, copy log.sources, edit log)
}

// Starts a search that began when the log ended at `ends`.
fn Options.feed(self, takes_later: Bool, ends: Position, view: [Source], edit log: Store) -> Feed {
  var search = Search {
    matcher: @word.map(word => Frozen.of(Matcher(Pattern {
      texts: Set.of([Needle(word.name)]),
      ignore_case: false,
    }))),
    window: Window {
      since: @since.map(moment),
      until: @until.map(moment),
      last: @last,
      takes_later,
    },
    ends,
  }

  first = start.find(dir, view, Selection {}, edit search, name => log.settled(name))
  Feed(Selection {}, first, search)
}

fn Options.matches(self, line: Line) -> Bool {
  word = @word else return true
  line.fate is :shown(text) and text.starts_with(word.name)
}

fn Options.selects(self, line: Line) -> Bool {
  saved = line.time else return false
  @matches(line)
    and not (@since is some(since) and saved < moment(since))
    and not (@until is some(until) and saved >= moment(until))
}

// Returns the lines of `all` that the search should print.
fn Options.model(self, all: [Line]) -> List<Line> {
  all.filter(line => {
    readable = all.filter(other => other.name == line.name and other.time is not none)
    later = readable.filter(other => other.first > line.last)
    if @last is some(count) and later.count(other => @selects(other)) >= count { return false }
    if line.time is not none { return @selects(line) }

    earlier = readable.filter(other => other.last < line.first)
    not (@since is some(since) and later.first()?.time is some(next) and next < moment(since))
      and not (@until is some(until)
        and earlier.last()?.time is some(before)
        and before >= moment(until))
  })
}

test "a search prints just what the rules keep of a plain read" (
  writes: Writes,
  harms: Harms,
  options: Options,
) {
  is_clock_steady = each(true, false)
  var log = open_log()
  write_all(
    edit log,
    if is_clock_steady { writes.sorted_by(write => write.second) } else { writes },
  )
  for harm in harms { do_harm(harm) }

  expected = options.model(read_plainly(edit log))
  view = copy log.sources
  var feed = options.feed(each(true, false), position.at_end(view), view, edit log)
  printed = next_lines(edit feed, view, edit log)
  expect feed.position == position.at_end(view)
  if is_clock_steady or options.last is none {
    expect printed == expected
  } else {
    expect printed.sorted_by(line => line.name[..]) == expected.sorted_by(line => line.name[..])
  }
}

fn times_told(printed: [Line], name: Str, number: Int) -> Int {
  printed.count(line => line.name == name and line.first <= number <= line.last)
}

// The first writes come before the search. The others come before it has found its start, before
// its first page, and before it goes on from there.
test "writes and trims during a search hide nothing" (
  writes: [Writes; 4],
  options: Options,
  takes_later: Bool,
) {
  var log = open_log()
  write_all(edit log, writes[0].sorted_by(write => write.second))
  (ends, answer) = (position.at_end(log.sources), options.model(read_plainly(edit log)))
  now = writes[0].map(write => write.second).max() else 0

  // If the connection is lost before the first page, the next one has newer books.
  var view = copy log.sources
  write_all(edit log, writes[1].map(write => Write { ..write, second: now }))
  if each(true, false) { view = copy log.sources }
  var feed = options.feed(takes_later, ends, view, edit log)
  write_all(edit log, writes[2].map(write => Write { ..write, second: now }))
  var printed = next_lines(edit feed, view, edit log)
  write_all(edit log, writes[3])
  printed += next_lines(edit feed, copy log.sources, edit log)

  for line in printed {
    if line.time is none { continue }
    is_later = line.last > (ends.sources.get(line.name)?.seen else 0)
    expect if is_later { takes_later and options.matches(line) } else { answer.has(line) }
  }

  // All of the answer is accounted for once, and so is each later match if they're wanted.
  for line in answer {
    for number in line.first..=line.last { expect times_told(printed, line.name, number) == 1 }
  }

  if not takes_later { return }
  var counts = Map.of_pairs(ends.sources.map((name, mark) => (copy name, mark.seen)))
  for write in writes[1] + writes[2] + writes[3] {
    for word in write.words {
      edit number = counts.get_or_insert(Name(write.writer.name), 0)
      number += 1
      if options.word is none or options.word == word {
        expect times_told(printed, write.writer.name, number) == 1
      }
    }
  }
}
