import system { FakeDisk, FakeLog }
import ./disks { add, dir, first_file, logs, with_two_files }
import ./grouping { max_record_bytes }
import ./lines { Fate, fates, parse_lines, time_bytes }
import ./samples { letter_bytes, noon }

with Fs, Disk, FileInfo, FileControl = FakeDisk.new(), Log = FakeLog.new()

// Returns the text of the remaining passages.
fn Tail.rest(edit self, api: Source, now: Source? = none, stride: Stride = max_stride) -> Text {
  var page = List<u8>()
  loop {
    @fill(dir, api, stride, () => copy (now else api))
    passage = @next() else return page.utf8_lossy()
    passage.add_to(edit page)
  }
}

// Returns the lines after the first `seen` records, without their times, which have to be noon.
fn after(seen: Size, api: Source, now: Source? = none, stride: Stride = max_stride) -> List<Text> {
  var tail = Tail("api", seen)
  without_noon(tail.rest(api, now, stride))
}

fn without_noon(page: Str) -> List<Text> {
  page.lines().map(line => line.trim_prefix("2027-01-06T12:00:00.000000Z "))
}

test "reading starts after any record, and crosses files" {
  seen = each(0..=5)
  all: List<Text> = ["api 1 | a", "api 2 | b", "api 3 | c", "api 4 | d", "api 5 | e"]
  expect after(seen, with_two_files()) == all[seen..]
}

test "a tail goes on with what's added later, and prefixes each line of a record" {
  var api = with_two_files(), tail = Tail("api", 0)
  _ = tail.rest(api)
  add(edit api, ["error\n -- api: 1 record dropped\n", "\n"])
  expect without_noon(tail.rest(api))
    == ["api 6 | error", "api 6 +  -- api: 1 record dropped", "api 7 | "]
}

test "just the dropped records that the reader hadn't seen are reported" {
  var api = with_two_files()
  stale = copy api
  api.trim(logs(), 1000)
  books = if each(true, false) { api } else { stale }
  expect after(0, books, api) == ["-- api: 3 records dropped (1 to 3)", "api 4 | d", "api 5 | e"]
  expect after(2, books, api) == ["-- api: 1 record dropped (3 to 3)", "api 4 | d", "api 5 | e"]
  expect after(3, books, api) == ["api 4 | d", "api 5 | e"]
}

test "a reader whose file was shortened under it gets the rest of that file" {
  var api = with_two_files()
  stale = copy api
  api.trim(logs(), 1)
  expect after(0, stale, api)
    == ["-- api: 1 record dropped (1 to 1)", "api 2 | b", "api 3 | c", "api 4 | d", "api 5 | e"]
  expect after(2, stale, api) == ["api 3 | c", "api 4 | d", "api 5 | e"]
}

test "a damaged record is reported, and those around it are shown" {
  api = with_two_files()
  Fs.files[first_file][api.history.files[0].bytes / 2] ^= 1
  expect after(0, api)
    == ["api 1 | a", "-- api: 1 record unreadable (2 to 2)", "api 3 | c", "api 4 | d", "api 5 | e"]
}

test "a record is shown though the newline before it is damaged" {
  api = with_two_files()
  Fs.files[first_file][letter_bytes - 1] = ' '
  expect after(0, api)
    == ["-- api: 1 record unreadable (1 to 1)", "api 2 | b", "api 3 | c", "api 4 | d", "api 5 | e"]
}

test "a file that someone cut short or removed is reported" {
  api = with_two_files()
  Fs.files[first_file].truncate(letter_bytes + 7)
  expect after(0, api)
    == ["api 1 | a", "-- api: 2 records unreadable (2 to 3)", "api 4 | d", "api 5 | e"]
  io.remove("logs/api/000000000001.log")
  expect after(0, api) == ["-- api: 3 records unreadable (1 to 3)", "api 4 | d", "api 5 | e"]
}

test "the largest record is read whole, even if it begins at the end of a stride" {
  var api = source.open(logs(), "api")
  largest = "y".repeat(max_record_bytes)
  header_bytes = "2027-01-06T12:00:00.000000Z 1 65490 checksum ".size
  filler = "x".repeat(max_stride - header_bytes - each(2, 1, 0))  // Its newline takes one more.
  add(edit api, [filler, largest, "z"])
  expect after(1, api) == ["api 2 | {largest}", "api 3 | z"]
}

type Length = Int where 0 <= it <= 3000

test "any stride shows every record but a damaged one" (lengths: List<Length>, damaged: u8) {
  var api = source.open(logs(), "api"), expected = List<Text>()
  for at, length in lengths {
    (number, text) = (at + 1, "x".repeat(length))
    add(edit api, [text])
    if at == Int(damaged) % (lengths.size + 1) {
      Fs.files[first_file][api.history.bytes - 2] ^= 1
      expected.push("-- api: 1 record unreadable ({number} to {number})")
    } else {
      expected.push("api {number} | {text}")
    }
  }

  expect after(0, api, stride: each(min_stride, 2500, max_stride)) == expected
}

// Checks that a reader who starts anywhere is shown each of `texts` that's whole, and is told that
// the others are unreadable.
fn expect_shown_if_whole(api: Source, texts: [Text], is_whole: [Bool]) {
  expected = List.filled_by(texts.size, at => if is_whole[at] {
    Fate.shown(texts[at])
  } else {
    Fate.unreadable
  })

  for seen in 0..texts.size {
    var tail = Tail("api", seen)
    lines = parse_lines(tail.rest(api, stride: min_stride))
    expect fates(lines, "api", seen) == expected[seen..]
    expect lines.all(line => line.time is none or line.time == noon)
  }
}

// A record of this much text has a header and a newline that make it just one stride long.
const stride_filler = min_stride - "2027-01-06T12:00:00.000000Z 2 980 checksum \n".size

test "whichever bytes are overwritten, just the records that they were in are unreadable" {
  var api = source.open(logs(), "api"), ends = [0] + List<Int>()
  texts: List<Text> = ["tea", "x".repeat(each(0, stride_filler, 2 * min_stride)), "", "milk"]
  for text in texts {
    add(edit api, [text])
    ends.push(api.history.bytes)
  }

  // The damage begins and ends at a record's edge, or on either side of one, or in its header.
  places = ends.flat_map(end => [end - 1, end, end + 1, end + time_bytes]).filter(at => at >= 0)
  (from, to) = (each(places), each(places))
  if not (from < to <= api.history.bytes) { return }
  for at in from..to { Fs.files[first_file][at] = 0 }

  is_whole = List.filled_by(texts.size, at => ends[at + 1] <= from or to <= ends[at])
  expect_shown_if_whole(api, texts, is_whole)
}

test "a line of a log file that a damaged record quotes isn't taken for a record" {
  quoted = log_format.pack([copy "forged".bytes], after: each(0..5), now: noon, room: 1).bytes
  line = quoted.trim().utf8_lossy()
  quoting = each("{line}", "error\n {line}\n at f", "{"x".repeat(stride_filler - 1)}{line}")
  texts: List<Text> = ["a", quoting, "c", "d"]
  var api = source.open(logs(), "api")
  for text in texts { add(edit api, [text]) }

  // It's in the second record's time, its number, its size, or early or late in its checksum.
  in_header = each(0, time_bytes, time_bytes + 2, time_bytes + 7, time_bytes + 13)
  Fs.files[first_file][letter_bytes + in_header] = '#'

  expect_shown_if_whole(api, texts, is_whole: [true, false, true, true])
}
