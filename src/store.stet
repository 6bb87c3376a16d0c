// The whole log: every source's folder, kept within one limit on their total size.
//
// Files are reached through the open folder, and never by its path, which may come to name another.
import io
import ./grouping { Record }
import ./log_format { Packed }
import ./ownership
import ./shares { Demand }
import ./source { Name, Source }

// Each source costs a folder and a share. Those with fixed shares are let in beyond this number.
pub const max_sources = 1000

const min_file_bytes = 4 << 10
const max_file_bytes = 4 << 20

pub data Policy { limit: Size, fixed_shares: Map<Name, Size> = Map() }
  where fixed_shares.values().sum() <= limit

pub data TooManySources {}

pub type Store {
  dir: io.Folder,
  policy: Policy,
  pub readonly sources: List<Source>,
  in_doubt: Set<Size> = Set(),  // the positions of the sources whose last change failed
  begun: Set<Size> = Set(),     // and of those whose newest file holds nothing from an earlier run
}
  // A source with a failed write's bytes is in doubt, so it's reloaded before it's trimmed.
  claim every at, each in @sources { each.stray_bytes == 0 or @in_doubt.has(at) }

// Opens the log in `dir`, and trims it if the limit is lower than it was.
pub fn open(take dir: io.Folder, policy: Policy) -> Store {
  claim if succeeds { result.bytes() <= policy.limit }
  claim before Store.change(store, at, change) {
    change is :rotate or store.is_fair(at, change, writer: 0, incoming: 0)
  }

  var store = Store { dir, policy, sources: [] }
  for name in ownership.source_names(store.dir) {
    // Opening a source cuts off whatever a failed write left.
    invariant every each in store.sources { each.stray_bytes == 0 }

    store.sources.push(source.open(store.dir, name))
  }

  loop {
    invariant every each in store.sources { each.stray_bytes == 0 }

    demands = store.demands()
    at = shares.source_to_trim(demands, policy.limit) else break
    store.change(at, :trim(demands[at].most_to_trim()))
  }

  // Readers are about to see the last run's records, which a failed sync may have kept off the
  // disk. A new file's name keeps their numbers from being used again. If the disk has no room for
  // one, the log still opens, and the source's first write tries again.
  for at in 0..store.sources.size {
    if store.sources[at].history.newest().records == 0 { continue }
    store.change(at, :rotate) catch e { Log.line("can't begin a new file: {e}") }
  }

  store
}

// Returns whether `dir` holds no records but this log's, as a new folder or a copy does.
pub fn Store.accounts_for(self, dir: io.Folder) -> Bool {
  for name in ownership.source_names(dir) {
    own = @sources.first_where(each => each.name == name) else return false
    if not own.accounts_for(dir) { return false }
  }

  true
}

// Goes on in another folder. Each source keeps its count, and loses the records that aren't there.
pub fn Store.move_to(edit self, take dir: io.Folder) {
  claim @has_counts_of(old self)

  @dir = dir
  for at in 0..@sources.size {
    @in_doubt.add(at)
    @reload(at) catch e {
      Log.line("can't move {@sources[at].name} to the new folder: {e}")
    }
  }
}

// Ends each source with an empty file, whose name tells the next run how many records came before
// it, whatever becomes of them. Returns false if that may have failed for some, and logs why.
pub fn Store.close(edit self) -> Bool {
  claim @has_counts_of(old self)

  // They're synced together, since a sync for each could take longer than a stop may.
  var unsynced = List<Text>(), is_closed = true
  for at in 0..@sources.size {
    unsynced.append(@sources[at].mark_end(@dir)) catch _ { @in_doubt.add(at) }
  }

  @dir.sync_all(unsynced) catch e {
    Log.line("can't sync the new files: {e}")
    is_closed = false
  }

  for at in @in_doubt.keys() {
    @settle_end(at) catch e {
      Log.line("can't close {@sources[at].name}: {e}")
      is_closed = false
    }
  }

  is_closed
}

// Undoes what's left of a source's failed change, and sees that its newest file is empty.
fn Store.settle_end(edit self, at: Size) {
  claim @has_counts_of(old self)
  claim if succeeds { @sources[at].history.newest().records == 0 }

  @reload(at)
  if @sources[at].history.newest().records > 0 { @sources[at].rotate(@dir) }
}

// A source has its fixed share, or else an equal part of what the fixed shares leave.
spec fn Store.share_of(self, name: Name) -> Int {
  pool = @policy.limit - @policy.fixed_shares.values().sum()
  @policy.fixed_shares.get(name) else pool / max(@sharers(), 1)
}

spec fn Store.sharers(self) -> Int {
  @sources.count(each => not @policy.fixed_shares.has(each.name))
}

// The sources, their counts and their shares are as they were.
spec fn Store.has_counts_of(self, was: Store) -> Bool {
  identical(@policy, was.policy)
    and @sharers() == was.sharers()
    and @sources.size == was.sources.size
    and every at, each in was.sources {
      @sources[at].name == each.name and @sources[at].history.received == each.history.received
    }
}

// Returns each source's share, in the order of `sources`.
pub fn Store.shares(self) -> List<Size> {
  claim result.size == @sources.size
  claim every at, share in result { share == @share_of(@sources[at].name) }

  pool = @policy.limit - @policy.fixed_shares.values().sum()
  shares.divide(pool, @sources.map(each => copy @policy.fixed_shares.get(each.name)))
}

spec fn Store.bytes(self) -> Int { @sources.sum(each => each.bytes()) }

// How far a source is over its share, with `incoming` more bytes for `writer`.
spec fn Store.excess(self, at: Int, writer: Int, incoming: Int) -> Int {
  @sources[at].bytes() + (if at == writer { incoming } else { 0 }) - @share_of(@sources[at].name)
}

// A trim is only for a log that's too full. It's of the source that's furthest over its share, and
// may not take more than that excess and an eighth of the share. None of it is a failed write's.
spec fn Store.is_fair(self, at: Int, change: Change, writer: Int, incoming: Int) -> Bool {
  excess = @excess(at, writer, incoming)
  @bytes() + incoming > @policy.limit
    and excess > 0
    and @sources[at].stray_bytes == 0
    and (every other in 0..@sources.size { @excess(other, writer, incoming) <= excess })
    and change is :trim(max_bytes)
    and max_bytes <= excess + @share_of(@sources[at].name) / 8
}

fn Store.demands(self) -> List<Demand> {
  claim result.size == @sources.size and result.sum(demand => demand.wanted) == @bytes()
  claim every at, demand in result {
    demand.wanted == @sources[at].bytes() and demand.share == @share_of(@sources[at].name)
  }

  shares = @shares()
  List.filled_by(@sources.size, at => Demand { wanted: @sources[at].bytes(), share: shares[at] })
}

// Receives as many of `records` as go in one file, or else as many as have to be dropped, and
// returns how many that was. They're durable when it returns, or durably counted as dropped.
pub fn Store.receive(edit self, name: Name, records: [Record], now: Moment) -> Size {
  require records.size > 0
  claim if succeeds { 1 <= result <= records.size }

  // The writer's count rises by just what's returned. No other count moves, nor any after a
  // failure.
  spec writer_at = (old @sources).find_where(each => each.name == name) else old @sources.size
  claim old @sources.size <= @sources.size <= max(old @sources.size, writer_at + 1)
  claim every at, was in old @sources {
    @sources[at].name == was.name
      and @sources[at].history.received
        == was.history.received + if succeeds and at == writer_at { result } else { 0 }
  }

  // A new source's count starts from what its folder already had.
  claim if succeeds and writer_at == old @sources.size {
    @sources.get(writer_at) is some(added)
      and added.name == name
      and any source.open(_, _) returned opened {
        added.history.received == opened.history.received + result
      }
  }

  // A neighbor that's within its share loses nothing.
  claim every at, was in old @sources {
    if at != writer_at and was.bytes() <= @share_of(was.name) { identical(@sources[at], was) }
  }

  // Nor is it trimmed for what a failed write left: its records alone have to be over its share.
  claim before Store.change(store, at, change) {
    if store.sources[at].name != name {
      change is :trim(_)
        and store.sources[at].history.bytes > store.share_of(store.sources[at].name)
    }
  }

  claim never uses Source.trim except [Store.change]

  // The writer loses nothing if this keeps it within its share and its last change didn't fail.
  claim if (old @sources).get(writer_at) is some(was) and not (old @in_doubt).has(writer_at) {
    every log_format.pack(_, _, _, _) returned packed {
      if was.bytes() + packed.bytes.size <= @share_of(name) {
        @sources[writer_at].history.dropped == was.history.dropped
      }
    }
  }

  // A record is only dropped as it arrives if it and those after it would overfill the share.
  claim before Source.drop_on_arrival(from, _, count) {
    from.name == name
      and last Store.make_room(store, _, _) returned false
      and from.bytes() + log_format.bytes_from(records, from.history.received, count - 1)
        > store.share_of(name)
  }

  // What's written is the first of these records, numbered on from the source's last.
  claim before Source.append(to, _, packed) {
    to.name == name
      and last log_format.pack(given, after, _, _) returned made
      and given == records
      and after == to.history.received
      and made == packed
  }

  writer = @find_or_create(name)
  if @in_doubt.has(writer) { @reload(writer) }

  write_bytes = @prepare_file(writer)
  after = @sources[writer].history.received
  packed = log_format.pack(records, after, now, write_bytes)
  if @make_room(writer, packed.bytes.size) {
    @change(writer, :append(packed))
    return packed.records
  }

  // What was packed would overfill the share, and all of `records` take up at least as much.
  proof log_format.packed_bytes(records, after, now, packed.records)
  dropped = @count_to_drop(writer, records)
  @change(writer, :drop_on_arrival(dropped))
  dropped
}

// Begins a new file for the writer if it needs one, and returns about how many bytes to write next.
fn Store.prepare_file(edit self, writer: Size) -> Int {
  claim @has_changed_only(writer, old self)
  claim @sources[writer].history.received == (old @sources)[writer].history.received
  claim @sources[writer].history.dropped == (old @sources)[writer].history.dropped
  claim @sources[writer].bytes() == (old @sources)[writer].bytes()

  space = max(@shares()[writer], @sources[writer].history.bytes)
  file_bytes = rotation_size(space, @policy.limit)
  if @needs_new_file(writer, file_bytes) { @change(writer, :rotate) }
  @begun.add(writer)

  // A tiny share's one file is trimmed for every write, so topping it up would make a flood crawl.
  newest = @sources[writer].history.newest()
  if space < 2 * file_bytes { file_bytes } else { file_bytes - newest.bytes }
}

// `records` don't fit, though their writer has nothing older to lose. Returns how many of the first
// have to go. All of them are judged at once, since each drop costs a sync.
fn Store.count_to_drop(self, writer: Size, records: [Record]) -> Size {
  require records.size > 0
  proved require writer < @sources.size and @would_overfill(writer, records, from: 0)
  claim 1 <= result <= records.size and @would_overfill(writer, records, from: result - 1)

  room = shares.room_for(@demands(), writer, @policy.limit)
  log_format.overflow(records, @sources[writer].history.received, room)
}

// The records from position `from` on would put their writer over its share.
spec fn Store.would_overfill(self, writer: Int, records: [Record], from: Int) -> Bool {
  incoming = log_format.bytes_from(records, @sources[writer].history.received, from)
  @excess(writer, writer, incoming) > 0
}

// Returns a source with books that are sure to match its folder, even after a trim that failed.
pub fn Store.settled(edit self, name: Name) -> Source {
  claim @has_counts_of(old self)

  at = @sources.find_where(each => each.name == name) else panic("a source is never removed")
  if @in_doubt.has(at) { @reload(at) }
  @sources[at]
}

fn Store.find_or_create(edit self, name: Name) -> Size {
  if @sources.find_where(each => each.name == name) is some(at) { return at }
  if @sources.size >= max_sources and not @policy.fixed_shares.has(name) { fail TooManySources {} }
  @sources.push(source.open(@dir, name))
  @sources.size - 1
}

// An earlier run's file is never added to. If that run was killed just after a sync had failed, the
// file's end reads back but isn't on the disk, and a power cut would take what follows it too.
fn Store.needs_new_file(self, at: Size, file_bytes: Size) -> Bool {
  newest = @sources[at].history.newest()
  newest.bytes >= file_bytes or (newest.records > 0 and not @begun.has(at))
}

// It's quickest to trim a whole file, so a file is small beside its source's space, which is its
// share or else all that it holds by borrowing. It's small beside the limit too, because that space
// shrinks when other sources appear.
fn rotation_size(space: Size, limit: Size) -> Size {
  min(space / 16, limit / 128).clamp(min_file_bytes, max_file_bytes)
}

// Trims until `incoming` more bytes fit. They count against their writer from the start, so it
// returns false if that source is the furthest over and has nothing older to lose.
fn Store.make_room(edit self, writer: Size, incoming: Size) -> Bool {
  claim if succeeds and result { @bytes() + incoming <= @policy.limit }
  claim @has_counts_of(old self)

  claim before Store.change(store, at, change) { store.is_fair(at, change, writer, incoming) }

  // A source within its share is left just as it was, and a write that keeps it there is let in.
  claim every at, was in old @sources {
    if (old self).excess(at, writer, incoming) <= 0 { identical(@sources[at], was) }
  }

  claim if succeeds and not result { @excess(writer, writer, incoming) > 0 }

  loop {
    invariant @has_counts_of(old self)
    invariant every at, was in old @sources {
      if (old self).excess(at, writer, incoming) <= 0 { identical(@sources[at], was) }
    }

    var demands = @demands()
    demands[writer].wanted += incoming
    at = shares.source_to_trim(demands, @policy.limit) else return true
    if at == writer and @sources[at].history.is_empty() { return false }
    if @in_doubt.has(at) { @reload(at) } else { @change(at, :trim(demands[at].most_to_trim())) }
  }
}

type Change = rotate | append(read Packed) | drop_on_arrival(records: Size) | trim(max_bytes: Size)

spec fn Change.records(self) -> Int {
  match self {
    :append(packed) => packed.records
    :drop_on_arrival(records) => records
    :rotate | :trim(_) => 0
  }
}

// No share has changed, nor any source but the one at this position.
spec fn Store.has_changed_only(self, at: Int, was: Store) -> Bool {
  identical(@policy, was.policy)
    and @sharers() == was.sharers()
    and @sources.size == was.sources.size
    and every other, each in was.sources {
      if other == at { @sources[other].name == each.name } else { identical(@sources[other], each) }
    }
}

// A change that fails may have been made, so that source is reloaded before it's changed again.
fn Store.change(edit self, at: Size, change: Change) {
  // Nothing is ever written that would take the log over its limit.
  proved require if change is :append(packed) { @bytes() + packed.bytes.size <= @policy.limit }
  claim before Source.trim(from, _, max_bytes) {
    from == (old @sources)[at] and change is :trim(allowed) and max_bytes == allowed
  }

  claim @has_changed_only(at, old self)
  claim if change is :rotate | :append(_) {
    @sources[at].history.dropped == (old @sources)[at].history.dropped
  }

  claim if change is :rotate { @sources[at].bytes() == (old @sources)[at].bytes() }

  claim @sources[at].history.received
    == (old @sources)[at].history.received + if succeeds { change.records() } else { 0 }

  {
    ownership.check_folder(@dir, @sources[at].name)
    match change {
      :rotate => @sources[at].rotate(@dir)
      :append(packed) => @sources[at].append(@dir, packed)
      :drop_on_arrival(records) => @sources[at].drop_on_arrival(@dir, records)
      :trim(max_bytes) => @sources[at].trim(@dir, max_bytes)
    }
  } catch e {
    @in_doubt.add(at)
    fail e
  }
}

fn Store.reload(edit self, at: Size) {
  claim @has_changed_only(at, old self)
  claim @sources[at].history.received == (old @sources)[at].history.received

  @sources[at].reload(@dir)
  _ = @in_doubt.swap_remove(at)
}
