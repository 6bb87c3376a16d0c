// Cuts one writer's stream of bytes into records. A record is a line, with the lines that continue
// it, and keeps its line endings, so the records put together are exactly the stream.
import ./traces { Trace }

// A longer line or trace is cut into several records, so that one writer can't fill the memory.
pub const max_record_bytes = 256 << 10

pub type Record = List<u8>
type RecordLimit = Int where 1 <= it <= max_record_bytes

pub type Grouper {
  max_bytes: RecordLimit,
  open: List<u8> = [],  // the record that the next line may continue
  line: List<u8> = [],  // the start of that line
  trace: Trace = :plain,
}

// The bytes that the Grouper has taken, and not yet returned in a record.
spec fn Grouper.held(self) -> [u8] { @open + @line }

spec fn joined(records: [Record]) -> [u8] { records.flat_map(record => record) }

pub fn Grouper.new(max_bytes: RecordLimit = max_record_bytes) -> Grouper { Grouper { max_bytes } }

// Takes the next bytes of the stream, and returns the records that they show to be complete.
pub fn Grouper.push(edit self, input: [u8]) -> List<Record> {
  claim joined(result) + @held() == (old self).held() + input

  var records = List<Record>(), at = 0
  while at < input.size {
    room = input[at..].first_items(@max_bytes - @line.size)
    newline = room.find('\n')
    size = if newline is some(index) { index + 1 } else { room.size }
    @line.extend(room[..size])
    at += size
    if newline is not none or @line.size == @max_bytes { @end_line(edit records) }
  }

  records
}

// The writer has gone quiet, so its last record is complete. An unfinished line still isn't.
pub fn Grouper.pause(edit self) -> List<Record> {
  claim joined(result) == old @open and @held() == old @line

  var records = List<Record>()
  @end_record(edit records)
  records
}

// The stream has ended. Returns all that's left of it.
pub fn Grouper.finish(edit self) -> List<Record> {
  claim joined(result) == (old self).held() and @held().is_empty()

  var records = List<Record>()
  @end_line(edit records)
  @end_record(edit records)
  records
}

fn Grouper.end_line(edit self, edit records: List<Record>) {
  claim joined(records) + @open == joined(old records) + (old self).held() and @line.is_empty()

  continued = if @open.is_empty() { none } else { @trace.continued_by(@line) }
  if continued is none or @open.size + @line.size > @max_bytes { @end_record(edit records) }
  @trace = continued else traces.begun_by(@line)
  @open.extend(@line)
  @line.clear()
}

fn Grouper.end_record(edit self, edit records: List<Record>) {
  claim joined(records) == joined(old records) + old @open
  claim @open.is_empty() and @line == old @line

  if not @open.is_empty() { records.push(replace(edit @open, [])) }
}
