// The books of one source: which files hold its records, and how many records it has lost.
// A source's records are numbered from 1, in the order that they were received.

// A file that holds the records from number `after + 1` to number `after + records`.
pub data LogFile { after: Size, records: Size = 0, bytes: Size = 0 }

pub fn LogFile.last(self) -> Int { @after + @records }

// `files` is oldest first. There's always one, even if it's empty, because its name is what tells
// the next run how many records came before it.
pub type History {
  pub readonly received: Size,
  pub readonly dropped: Size,
  pub readonly bytes: Size,
  pub readonly files: List<LogFile>,
}
  claim @received == @files.sum(file => file.records) + @dropped
  claim @bytes == @files.sum(file => file.bytes)

  // What's dropped is the oldest records, and the files hold each of the others just once.
  claim @files.size > 0 and @files[0].after == @dropped
  claim every at in 1..@files.size {
    @files[at].after == @files[at - 1].after + @files[at - 1].records
  }
  claim @files[@files.size - 1].after + @files[@files.size - 1].records == @received

pub fn History.new(dropped: Size = 0) -> History {
  History { received: dropped, dropped, bytes: 0, files: [LogFile { after: dropped }] }
}

pub fn History.kept(self) -> Int {
  claim result == @files.sum(file => file.records)

  @received - @dropped
}

// Returns whether there's nothing left to trim.
pub fn History.is_empty(self) -> Bool { @files.size == 1 and @kept() == 0 }

pub fn History.newest(self) -> LogFile { @files[@files.size - 1] }

// Counts records that were added to the newest file.
pub fn History.add(edit self, records: Size, bytes: Size) {
  claim @received == old @received + records and @dropped == old @dropped
  claim @bytes == old @bytes + bytes

  edit newest = @files[@files.size - 1]
  newest.records += records
  newest.bytes += bytes
  @received += records
  @bytes += bytes
}

pub fn History.start_file(edit self) {
  claim @received == old @received and @dropped == old @dropped and @bytes == old @bytes

  @files.push(LogFile { after: @received })
}

pub fn History.drop_oldest_file(edit self) {
  require @files.size > 1
  claim @received == old @received and @files == (old @files)[1..]

  oldest = @files.remove(0)
  @dropped += oldest.records
  @bytes -= oldest.bytes
}

// Drops the start of the oldest file, so that just `rest` is left of it.
pub fn History.shorten_oldest_file(edit self, rest: LogFile) {
  require @files[0].after < rest.after and rest.last() == @files[0].last()
  require rest.bytes <= @files[0].bytes
  claim @received == old @received and @files == [rest] + (old @files)[1..]

  @dropped = rest.after
  @bytes -= @files[0].bytes - rest.bytes
  @files[0] = rest
}

// Counts records that there was no room for, even though their source had nothing else to lose.
pub fn History.drop_on_arrival(edit self, records: Size) {
  require @is_empty()
  claim @received == old @received + records and @dropped == old @dropped + records

  self = History(@received + records)
}
