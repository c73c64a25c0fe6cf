// Copies a job's output from its pipe to a file. The file is always the beginning of that output:
// it may stop early, but it never skips anything.
import io
import net
import tasks
import ./offsets
import ./runs

const chunk_bytes = 64 << 10  // as much as a pipe holds
const sync_interval = 1s
const full_disk_pause = 1s

pub type Spool {
  folder: read io.Folder,
  file: io.File,
  pub readonly limit: Size?,
  last_nonzero_at: Size? = none,
  pub readonly size: Size = 0,
  pub readonly synced_size: Size = 0,
  pub readonly has_lost_output: Bool = false,  // because something went wrong
  pub readonly has_overflowed: Bool = false,   // The job has printed more than the limit.
}
  claim @synced_size <= @size
  claim if @limit is some(limit) { @size <= limit }
  claim if @last_nonzero_at is some(at) { at < @size }

pub fn Spool.create(folder: io.Folder, limit: Size?) -> Spool {
  Spool { folder, file: folder.create_new(runs.spool_file, replacing: none), limit }
}

pub fn Spool.is_complete(self) -> Bool { not @has_lost_output and not @has_overflowed }

spec fn bytes_read() -> Int {
  Net.read.calls.sum(call => if call.result is some(:ok(count)) { count } else { 0 })
}

// How much of a job's output its spool should keep.
spec fn kept_of(printed: Int, limit: Size?) -> Int {
  if limit is some(most) { min(printed, most) } else { printed }
}

spec fn are_writes_synced() -> Bool {
  after io.File.write_at(_, _, bytes) returned _ { bytes.is_empty() or io.File.sync returned _ }
}

// Returns when every writer has closed the pipe, or when this task is canceled.
pub fn Spool.fill_from(edit self, pipe: net.ConnId) {
  // Unless it admits to a loss, it has read the pipe to its end, and written and synced every byte
  // up to the limit.
  claim if not @has_lost_output {
    last Net.read returned :closed
      and @size == kept_of(old @size + bytes_read(), @limit)
      and @has_overflowed == (old @has_overflowed or @size < old @size + bytes_read())
      and @synced_size == @size
      and io.File.sync never failed
  }

  // A spool that calls itself complete has every byte, whatever its limit.
  claim if @is_complete() { @size == old @size + bytes_read() }

  // The file never grows past the limit, and no output is a reason to stop reading.
  claim @limit == old @limit
  claim before io.File.write_at(_, at, bytes) {
    if old @limit is some(limit) { at + bytes.size <= limit }
  }

  claim before io.File.resize(_, size) {
    if old @limit is some(limit) { size <= limit }
  }

  claim not last Net.read returned :ok(_)

  claim @has_lost_output or are_writes_synced()
  claim @has_lost_output or io.File.resize never returned _
  claim before io.File.write_at(file, _, _) { identical(file, old @file) }
  claim before io.File.sync(file) { identical(file, old @file) }
  claim @size <= old @size + bytes_read()
  claim before Spool.add(_, bytes) {
    last Net.read(from, into, _) returned :ok(count)
      and from == pipe
      and bytes == into
      and bytes.size == count
  }

  var chunk = List<u8>(), last_sync = Clock.monotonic()
  loop {
    invariant @has_lost_output or @synced_size < @size or are_writes_synced()
    invariant @size <= old @size + bytes_read()
    invariant @has_lost_output or io.File.resize never returned _

    // Each piece is written before the next is read, so none is left over when the pipe closes.
    invariant if not @has_lost_output {
      @size == kept_of(old @size + bytes_read(), @limit)
        and @has_overflowed == (old @has_overflowed or @size < old @size + bytes_read())
        and io.File.sync never failed
    }

    chunk.clear()
    patience = if @needs_sync() { sync_interval } else { forever }
    match tasks.limit_waits(patience, () => Net.read(pipe, edit chunk, chunk_bytes)) {
      :ok(_) => @add(chunk)
      :closed => break
      :timed_out | :canceled if not tasks.is_canceled() => {}
      :timed_out | :canceled | :malformed => return @give_up("the pipe wasn't read to its end")
    }

    if Clock.monotonic() - last_sync >= sync_interval {
      @sync()
      last_sync = Clock.monotonic()
    }
  }

  @sync()
}

// Owns up to a loss unless the folder still has this very file, with all that was written to it.
// An empty spool has nothing to lose.
pub fn Spool.confirm(edit self) {
  claim identical(self, Spool { ..old self, has_lost_output: @has_lost_output })
  claim if old @has_lost_output { @has_lost_output }
  claim @has_lost_output or @size == 0 or @was_seen_in_folder()

  if @has_lost_output or @size == 0 { return }
  {
    @check_uncut()
    named = @folder.stat(runs.spool_file) else fail @file.error(:missing)
    if not named.is_same_file(@file.stat()) { fail @file.error(:changed) }
  } catch e {
    @lose_the_rest("{e}")
  }
}

spec fn Spool.was_seen_in_folder(self) -> Bool {
  last io.Folder.stat(folder, name) returned some(named)
    and identical(folder, @folder)
    and name == runs.spool_file
    and any io.File.stat(file) returned opened {
      identical(file, @file) and opened.device == named.device and opened.inode == named.inode
    }
}

// After a loss, or past the limit, output is still read and thrown away, so that the job can finish
// its work.
fn Spool.add(edit self, chunk: [u8]) {
  // Each write begins where the last one ended, and none follows a chunk that was dropped.
  claim before io.File.write_at(_, at, bytes) {
    at == old @size
      and bytes == chunk[..kept_of(at + chunk.size, old @limit) - at]
      and not old @has_lost_output
  }

  // At the limit it doesn't write, sync or pause, so not even a full disk holds the job back.
  claim if old @limit == old @size {
    io.File.write_at never called and io.File.sync never called and retry_while_full never called
  }

  claim @has_lost_output or @size == kept_of(old @size + chunk.size, @limit)
  claim if old @has_lost_output { @has_lost_output }
  claim @size == old @size
    or (@size == kept_of(old @size + chunk.size, @limit) and last io.File.write_at returned _)
  claim @synced_size == old @synced_size or io.File.sync returned _

  if @has_lost_output { return }
  kept = if @limit is some(limit) { chunk.first_items(limit - @size) } else { chunk }
  if kept.size < chunk.size { @has_overflowed = true }
  if kept.is_empty() { return }

  retry_while_full(() => {
    @check_uncut()
    @file.write_at(@size, kept)
    @check_uncut()
  }) catch e {
    return @give_up("{e}")
  }

  if kept.find_last_where(byte => byte != 0) is some(at) { @last_nonzero_at = @size + at }
  @size += kept.size
}

// Someone may cut the file, to make room. If that falls just before a write, the write fills the
// gap with zeros, and the size looks right. But unless the gap held only zeros anyway, the last
// nonzero byte has gone. Cutting those zeros off again keeps them from readers.
fn Spool.check_uncut(self) {
  if @last_nonzero_at is some(at) and @file.read_exact(at, 1) is some([0]) {
    cut_off_zeros(@file, at)
    fail @file.error(:changed)
  }

  if @file.size() < @size { fail @file.error(:changed) }
}

// Leaves the file as it was up to its last byte before `end` that isn't zero.
fn cut_off_zeros(file: io.File, end: Size) {
  var size = end
  while size > 0 {
    start = max(size - chunk_bytes, 0)
    piece = file.read_exact(start, size - start) else fail file.error(:changed)
    if piece.find_last_where(byte => byte != 0) is some(at) { return file.resize(start + at + 1) }
    size = start
  }

  file.resize(0)
}

fn Spool.needs_sync(self) -> Bool { @synced_size < @size and not @has_lost_output }

fn Spool.sync(edit self) {
  // Bytes count as synced, here and on disk, only once the system has said so.
  claim @synced_size == old @synced_size or io.File.sync returned _
  claim before offsets.save(_, _, offset) { offset == old @size and io.File.sync returned _ }

  if not @needs_sync() { return }
  tasks.uncanceled(forever, () => @file.sync()) catch e { return @lose_the_rest("{e}") }
  @synced_size = @size

  // If this fails, the size that was saved before is still true.
  tasks.uncanceled(forever, () => offsets.save(@folder, runs.synced_file, @size)) catch _ {}
}

// Keeps what has been written so far.
fn Spool.give_up(edit self, reason: LogLine) {
  @sync()
  @lose_the_rest(reason)
}

fn Spool.lose_the_rest(edit self, reason: LogLine) {
  Log.line("the rest of the output is lost: {reason}")
  @has_lost_output = true
}

// Waits for someone to make room, unless this task is canceled. Meanwhile the job's pipe fills up,
// which holds the job back without losing anything.
fn retry_while_full(write: fn() fails io.Error) fails io.Error {
  loop {
    write() catch e {
      if e.reason is :full and tasks.sleep(full_disk_pause) is :woke { continue }
      fail e
    }

    return
  }
}
