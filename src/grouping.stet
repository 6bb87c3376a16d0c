// Cuts one writer's stream of bytes into records. A record is a line, with the lines that continue
// it, and keeps its line endings, so the records put together are exactly the stream.
import ./traces { Trace }

// A longer line or trace is cut into several records, so that one writer can't fill the memory.
pub const max_record_bytes = 256 << 10

// Lines that may belong to a trace's message are held back, and so readers see them late. This is
// the most unindented lines that are held.
const max_message_lines = 20

pub type Record = List<u8>
type RecordLimit = Int where 1 <= it <= max_record_bytes

// `undecided` is a trace that broke off in its message, and the records that have followed it. If
// that trace resumes, they were all part of it.
pub type Grouper {
  max_bytes: RecordLimit,
  undecided: List<Record> = [],
  interrupted: Trace = :plain,  // the state of that trace
  open: List<u8> = [],          // the record that the next line may continue
  line: List<u8> = [],          // the start of that line
  trace: Trace = :plain,
}
  claim fits_in(@open, @max_bytes) and fits_in(@line, @max_bytes)
  claim are_storable(@undecided)

// A last newline is free, since it isn't stored as part of the record's text.
spec fn fits_in(bytes: [u8], max_bytes: Int) -> Bool {
  bytes.size <= max_bytes + if bytes.last() == '\n' { 1 } else { 0 }
}

// A longer record couldn't be read back, and an empty one would add a line.
pub spec fn are_storable(records: [Record]) -> Bool {
  every record in records { record.size >= 1 and fits_in(record, max_record_bytes) }
}

// The bytes that the Grouper has taken, and not yet returned in a record.
spec fn Grouper.held(self) -> [u8] { joined(@undecided) + @open + @line }

spec fn joined(records: [Record]) -> [u8] { records.flat_map(record => record) }

proof fn joined_size(records: [Record]) {
  claim joined(records).size == records.sum(record => record.size)
}

pub fn Grouper.new(max_bytes: RecordLimit = max_record_bytes) -> Grouper { Grouper { max_bytes } }

// Takes the next bytes of the stream, and returns the records that they show to be complete.
pub fn Grouper.push(edit self, input: [u8]) -> List<Record> {
  claim joined(result) + @held() == (old self).held() + input
  claim are_storable(result)

  var records = List<Record>(), at = 0
  while at < input.size {
    // A full line is only cut once more of it comes. Its newline alone would read as an empty line.
    limit = if input[at] == '\n' { @max_bytes + 1 } else { @max_bytes }
    if @line.size >= limit { @end_line(edit records) }
    room = input[at..].first_items(limit - @line.size)
    newline = room.find('\n')
    size = if newline is some(index) { index + 1 } else { room.size }
    @line.extend(room[..size])
    at += size
    if newline is not none { @end_line(edit records) }
  }

  records
}

// The writer has gone quiet, so its last record is complete. An unfinished line still isn't.
pub fn Grouper.pause(edit self) -> List<Record> {
  claim joined(result) == joined(old @undecided) + old @open and @held() == old @line
  claim are_storable(result)

  var records = List<Record>()
  @end_record(edit records)
  records
}

// The stream has ended. Returns all that's left of it.
pub fn Grouper.finish(edit self) -> List<Record> {
  claim joined(result) == (old self).held() and @held().is_empty()
  claim are_storable(result)

  var records = List<Record>()
  @end_line(edit records)
  @end_record(edit records)
  records
}

fn Grouper.end_line(edit self, edit records: List<Record>) {
  claim joined(records) + @held() == joined(old records) + (old self).held() and @line.is_empty()
  claim if are_storable(old records) { are_storable(records) }

  if not @undecided.is_empty() { @decide(edit records) }
  continued = if @open.is_empty() { none } else { @trace.continued_by(@line) }
  next = continued else traces.begun_by(@line)
  if @open.size + @line.size > @max_bytes {
    @end_record(edit records)
  } else if continued is none {
    if next is :plain and @may_be_in_message() { @hold_record() } else { @end_record(edit records) }
  }

  @trace = next
  @open.extend(@line)
  @line.clear()
}

fn Grouper.may_be_in_message(self) -> Bool {
  if @undecided.is_empty() { return not @open.is_empty() and @trace.is_in_message() }
  @undecided.size < max_message_lines
}

fn Grouper.hold_record(edit self) {
  require not @open.is_empty()

  if @undecided.is_empty() { @interrupted = @trace }
  @undecided.push(replace(edit @open, []))
}

// Makes the undecided records one if this line resumes their trace. Lets them go if that could no
// longer fit in a record.
fn Grouper.decide(edit self, edit records: List<Record>) {
  claim joined(records) + @held() == joined(old records) + (old self).held() and @line == old @line
  claim if are_storable(old records) { are_storable(records) }

  fits = @undecided.sum(record => record.size) + @open.size + @line.size <= @max_bytes
  if fits and @interrupted.is_resumed_by(@line) {
    @open = @undecided.flat_map(record => copy record) + @open
    proof joined_size(@undecided)
    @undecided.clear()
    @trace = @interrupted
  } else if not fits {
    records.append(replace(edit @undecided, []))
  }
}

fn Grouper.end_record(edit self, edit records: List<Record>) {
  claim joined(records) == joined(old records) + joined(old @undecided) + old @open
  claim @undecided.is_empty() and @open.is_empty() and @line == old @line
  claim if are_storable(old records) { are_storable(records) }

  if not @undecided.is_empty() { records.append(replace(edit @undecided, [])) }
  if not @open.is_empty() { records.push(replace(edit @open, [])) }
}
