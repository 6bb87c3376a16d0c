// One source's folder, which holds its log files and its id.
//
// Each file is named for the number of its first record. So the names alone say how many records
// were dropped, and there's no separate count that a crash could leave out of step with them.
// Every change is durable before the books show it.
//
// ownership.stet decides whether a folder is a source's at all.
import file_trees
import io
import ./history { History, LogFile }
import ./log_format { Packed }
import ./ownership { NotOurs }

pub type Name = Text
  where is_name(it), "has to be 1 to 64 letters, digits or . _ - @, and can't begin with a dot"

pub fn is_name(text: Str) -> Bool {
  1 <= text.size <= 64
    and not text.starts_with(".")
    and text.bytes.all(byte => byte.is_letter() or byte.is_digit() or "._-@".has(byte))
}

// The id is random. It tells this source from an earlier one of the same name that was deleted.
// `stray_bytes` is the most that a failed write may have left, until a reload cuts that off.
pub data Source { name: Name, id: Text, history: History, stray_bytes: Size = 0 }

// Returns the most that its files may hold.
pub fn Source.bytes(self) -> Int { @history.bytes + @stray_bytes }

pub fn file_name(after: Size) -> Text { "{(after + 1).zero_pad(12)}.log" }

// Returns where a file is, below the log's folder.
fn Source.path(self, after: Size) -> Text { "{@name}/{file_name(after)}" }

pub fn Source.full_path(self, dir: Path, after: Size) -> Path { "{dir}/{@name}/{file_name(after)}" }

// Lists a source's log files, oldest first, without their counts of records.
pub fn list_files(dir: io.Folder, name: Name) -> List<LogFile> {
  files = dir.list(name).filter_map(entry => {
    after = try Size.of((try entry.name.trim_suffix(".log").parse_digits(10)) - 1)
    if entry.name != file_name(after) { return none }
    LogFile { after, bytes: entry.stat.size }
  })

  files.sorted_by(file => file.after)
}

// Reads a source's books from its folder, and repairs what a crash left there. Creates the source
// if it's new.
pub fn open(dir: io.Folder, name: Name) -> Source {
  claim if succeeds { result.name == name and result.stray_bytes == 0 }
  claim if succeeds { Source.recover_newest returned _ }
  claim never uses io.Appender.cut_to except [Source.recover_newest]

  ownership.take_folder(dir, name)
  remove_unfinished_saves(dir, name)
  var source = find_or_begin(dir, name)
  source.recover_newest(dir)
  source.remove_emptied_files(dir)
  source
}

fn remove_unfinished_saves(dir: io.Folder, name: Name) {
  for file in dir.list_names(name) {
    if file_trees.is_unfinished(file) { dir.remove("{name}/{file}") }
  }
}

// Returns the books as far as the files' names and sizes give them, which leaves out what's in the
// newest. A folder with no log file has lost its count, so it begins a source with a new id.
fn find_or_begin(dir: io.Folder, name: Name) -> Source {
  files = list_files(dir, name)
  if files.is_empty() { ownership.save_id(dir, name, ownership.new_id()) }

  var history = History(files.first()?.after else 0)
  for at in 1..files.size {
    history.add(files[at].after - files[at - 1].after, files[at - 1].bytes)
    history.start_file()
  }

  Source { name, id: ownership.read_id(dir, name), history }
}

// An old file is only empty if someone else emptied it. Its records then count as dropped.
fn Source.remove_emptied_files(edit self, dir: io.Folder) {
  while @history.files.size > 1 and @history.files[0].bytes == 0 { @remove_oldest_file(dir) }
}

// Returns whether the source of this name in `dir` is this one, with no records that are newer.
pub fn Source.accounts_for(self, dir: io.Folder) -> Bool {
  // A newer record either lengthens the newest file or is in one with a later name, and a drop
  // gives a later name too. So it's enough to compare names, and then sizes for the newest one's
  // name. The end allows for a failed write of this daemon's own. This doesn't see records that
  // another daemon added to an older copy, under numbers that this one has already used.
  newest = @history.newest()
  end = (newest.after, newest.bytes + @stray_bytes)
  ownership.read_id(dir, @name) == @id
    and list_files(dir, @name).all(file => (file.after, file.bytes) <= end)
}

// Reads the books again after a failure, which may or may not have changed the folder.
pub fn Source.reload(edit self, dir: io.Folder) {
  claim @history.received == old @history.received and @name == old @name
  claim @stray_bytes == if succeeds { 0 } else { old @stray_bytes }

  ownership.restore_folder(dir, self) catch NotOurs(taken) {
    // The records went with the folder. A trim could never take them, and others need the room.
    @history = History(@history.received)
    fail taken
  }

  @cut_to_confirmed(dir)
  var found = open(dir, @name)
  if found.history.received < @history.received {
    found.skip_removed_records(dir, @id, @history.received)
  } else if found.history.received > @history.received and found.history.is_empty() {
    found.undo_drop(dir, @history.received)
  }

  // Only a file that someone else added can still make a difference, and no writer sent that.
  if found.history.received != @history.received {
    fail dir.error(@path(found.history.newest().after), :changed)
  }

  self = found
}

// Someone has removed the files of the records up to number `received`. Readers have seen those
// numbers, so they can't be reused, and the source keeps the `id` that it had.
fn Source.skip_removed_records(edit self, dir: io.Folder, id: Str, received: Size) {
  require received > @history.received

  ownership.save_id(dir, @name, id)
  @id = id
  @history.add(received - @history.received, bytes: 0)
  @rotate(dir)
  @remove_emptied_files(dir)
}

// A drop that was reported as failed did happen. Its records will be sent and counted again, so the
// count goes back to `received`.
fn Source.undo_drop(edit self, dir: io.Folder, received: Size) {
  require @history.is_empty()

  dir.rename(@path(@history.received), @path(received))
  @history = History(received)
}

// What a failed write leaves may read back without being on the disk, so it can't be kept.
fn Source.cut_to_confirmed(self, dir: io.Folder) {
  newest = @history.newest()
  contents = dir.read(@path(newest.after)) catch io.Error { reason: :missing, .. } { return }
  end = log_format.end_of_records(contents, newest)
  if end < contents.size {
    var log = @open_newest(dir)
    log.cut_to(end)
  }

  // `open` would take damage among the rest for an interrupted write, but only in the newest file.
  if log_format.sound_part(contents[..end], newest.after).bytes < end { @create_next_file(dir) }
}

fn Source.recover_newest(edit self, dir: io.Folder) {
  // The whole, undamaged records that the file begins with are never cut off, and are all counted.
  claim before io.Appender.cut_to(_, size) {
    last io.File.read_all returned contents
      and size >= log_format.whole_run(contents, 0, old @history.received).bytes
  }

  claim if succeeds {
    last io.File.read_all returned contents
      and @history.received >= log_format.whole_run(contents, 0, old @history.received).last
      and @history.bytes
        >= old @history.bytes + log_format.whole_run(contents, 0, old @history.received).bytes
  }

  var log = @open_newest(dir)
  sound = log_format.sound_part(log.file.read_all(), @history.received)
  if sound.bytes < log.size {
    Log.line("{@name}: cutting off {log.size - sound.bytes} bytes of an interrupted write")
    log.cut_to(sound.bytes)
  }

  // A run that was killed may not have synced its last records, and readers are about to see them.
  log.sync()
  @history.add(sound.records, sound.bytes)
}

// It doesn't wait for the file's lock, so that no other program can hold up every writer.
fn Source.open_newest(self, dir: io.Folder) -> io.Appender {
  dir.open_appender(@path(@history.newest().after), wait: 0s)
}

pub fn Source.append(edit self, dir: io.Folder, packed: Packed) {
  claim if fails { identical(@history, old @history) }
  claim @stray_bytes == old @stray_bytes + if fails { packed.bytes.size } else { 0 }
  claim if succeeds {
    @history.received == old @history.received + packed.records
      and @history.dropped == old @history.dropped
      and @history.bytes == old @history.bytes + packed.bytes.size
  }

  // The books are what writers and readers are told, so they only count what's on the disk.
  claim before History.add(_, _, _) { io.Appender.sync returned _ }
  claim before io.Appender.sync(log) { io.Appender.add returned _ and log.added == packed.bytes }

  @stray_bytes += packed.bytes.size
  ownership.check_file(dir, @path(@history.newest().after))
  var log = @open_newest(dir)
  if log.size != @history.newest().bytes { fail log.file.error(:changed) }
  log.add(packed.bytes)
  log.sync()
  @stray_bytes -= packed.bytes.size
  @history.add(packed.records, packed.bytes.size)
}

// Starts a new file.
pub fn Source.rotate(edit self, dir: io.Folder) {
  require @history.newest().records > 0

  @create_next_file(dir)
  @history.start_file()
}

fn Source.create_next_file(self, dir: io.Folder) {
  dir.open_to_write(@path(@history.received), durable: false).sync()
  dir.sync(@name)
}

// Creates the next record's file if it's missing, and returns the paths in `dir` that then need a
// sync. The books don't show that file, so this is only for a log that's closing.
pub fn Source.mark_end(self, dir: io.Folder) -> List<Text> {
  ownership.check_folder(dir, @name)
  next = @path(@history.received)
  if dir.exists(next) { return [] }
  _ = dir.open_to_write(next, durable: false)
  [next, "{@name}"]
}

spec fn Source.bytes_lost_since(self, was: Source) -> Int { was.history.bytes - @history.bytes }

// Drops the oldest file's records, or as many of them as fit in `max_bytes`, and at least one.
pub fn Source.trim(edit self, dir: io.Folder, max_bytes: Size) {
  require not @history.is_empty()
  claim @history.received == old @history.received and @name == old @name

  // It takes no more than it may, or else one record, unless the oldest file isn't as it was left.
  spec target = (old @history).files[0]
  claim 0 <= @bytes_lost_since(old self) <= target.bytes
  claim @bytes_lost_since(old self) <= max_bytes
    or io.Folder.read failed io.Error { reason: :missing, .. }
    or any io.Folder.read(_, _, _) returned contents {
      contents.size != target.bytes
        or @bytes_lost_since(old self) <= log_format.least_trim(contents, target)
    }

  if @history.files.size == 1 { @rotate(dir) }
  oldest = copy @history.files[0]
  if oldest.bytes <= max_bytes { return @remove_oldest_file(dir) }

  // If someone has removed or rewritten the file, there's no telling what to keep.
  contents = dir.read(@path(oldest.after)) catch io.Error { reason: :missing, .. } { [] }
  if contents.size != oldest.bytes { return @remove_oldest_file(dir) }
  rest =
    log_format.rest_after_trim(contents, oldest, max_bytes) else return @remove_oldest_file(dir)

  // Removing comes first, since there's no room for both. If a crash comes between the two, the
  // whole file counts as dropped.
  dir.remove(@path(oldest.after))
  dir.save(@path(rest.after), contents.last_items(rest.bytes))
  @history.shorten_oldest_file(rest)
}

fn Source.remove_oldest_file(edit self, dir: io.Folder) {
  dir.remove(@path(@history.dropped))
  @history.drop_oldest_file()
}

// Counts records as received and dropped, by renaming the source's one empty file.
pub fn Source.drop_on_arrival(edit self, dir: io.Folder, records: Size) {
  require @history.is_empty()

  dir.rename(@path(@history.received), @path(@history.received + records))
  @history.drop_on_arrival(records)
}
