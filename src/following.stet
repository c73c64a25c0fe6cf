// Prints a run's output as it's spooled. The keeper never waits for a follower, which only reads
// its files, so even a stalled one can't hold the job back.
import error
import io
import tasks
import ./lines
import ./offsets
import ./processes { Processes }
import ./reading { Start, Turn, has_printed, spool_holds }
import ./runs { Run }
import ./states { State }

// The bookmark moves between pieces, so they're small enough for a slow terminal.
const piece_bytes = 16 << 10

// A bookmark may be two seconds behind. The rest of that is left for a poll and the syncs.
const save_interval = 500ms

type Follower {
  run: read Run,
  spool: read io.File,
  at: Size,  // the first byte that hasn't been printed
  turn: Turn?,
  saved_offset: Size,
  next_save: MonotonicTime,
}

spec fn has_printed_spool(start: Size, end: Size) -> Bool {
  every contents: List<u8> {
    if spool_holds(contents) { has_printed(contents, start, end) }
  }
}

spec fn is_held(turn: Turn?, folder: io.Folder, file: Str) -> Bool {
  turn is some(held) and identical(held.bookmark, folder) and file == reading.offset_file
}

// Whether this offset is where the user asked to begin.
spec fn is_start(start: Start, offset: Size) -> Bool {
  match start {
    :beginning => offset == 0
    :last_lines(asked) =>
      last lines.start_of_last(_, _, count) returned found and count == asked and found == offset
    :bookmark(_) => last reading.load_bookmark returned found and found == offset
  }
}

// Returns the state that `wait` would, once it has printed all that was spooled by then.
pub fn follow(run: Run, start: Start, timeout: Duration) -> State {
  // It prints each byte of the run's spool from its start, at least to the end of the final state.
  claim before io.File.read_exact(file, _, _) { run.has_opened(runs.spool_file, file) }
  claim every contents: List<u8> {
    if succeeds and spool_holds(contents) {
      last find_start returned from
        and last reading.readable_end(_, _, state) returned end
        and state == result
        and is_start(start, from)
        and any Follower.finish(follower, _) returned _ {
          follower.at >= end and has_printed(contents, from, follower.at)
        }
    }
  }

  claim if succeeds and result is :finished(ending) {
    Run.ending returned some(ending)
      and last reading.readable_end returned end
      and end == ending.output_bytes
  }

  // It uses the same file as a read does, and only moves that past what it has printed.
  claim if succeeds and start is :bookmark(name) {
    any offsets.load(folder, file) returned offset {
      reading.is_bookmark(run, name, folder, file) and last reading.load_bookmark returned offset
    }
  }

  claim before offsets.save(folder, file, _) {
    start is :bookmark(name) and reading.is_bookmark(run, name, folder, file)
  }

  claim before offsets.save(_, _, offset) {
    every contents: List<u8> {
      if spool_holds(contents) {
        last reading.load_bookmark returned from and has_printed(contents, from, offset)
      }
    }
  }

  // The last lines are those of what a read would print.
  claim before lines.start_of_last(_, end, _) {
    last reading.readable_end(_, _, state) returned size
      and size == end
      and last Run.state returned seen
      and seen == state
  }

  // It can't signal the job, or change any file but its bookmark.
  claim never uses Processes.signal
  claim never uses files except [
    files.read,
    io.File.lock,
    io.Folder.lock,
    io.Folder.sync,
    io.Folder.make_folders,
    offsets.save,
  ]

  deadline = Clock.monotonic() + timeout
  turn = if start is :bookmark(name) { some(reading.take_turn(run, name)) } else { none }
  spool = run.folder.open(runs.spool_file)

  // The first look is also the last if the time was up before it.
  has_time = Clock.monotonic() < deadline
  var state = run.state()
  var end = reading.readable_end(run, spool, state)
  from = find_start(start, turn, spool, end)

  var follower = Follower {
    run,
    spool,
    at: from,
    turn,
    saved_offset: from,
    next_save: Clock.monotonic() + save_interval,
  }

  if state.is_active() and has_time { (state, end) = follower.watch(deadline) }
  follower.finish(end)
  state
}

fn find_start(start: Start, turn: Turn?, spool: io.File, end: Size) -> Size {
  match start {
    :beginning => 0
    :last_lines(count) => lines.start_of_last(spool, end, count)
    :bookmark(_) => reading.load_bookmark(turn?.bookmark else panic("its turn has been taken"))
  }
}

// Returns the final state, and how far to print. The wait has a task of its own, so that a slow
// reader can't put off the deadline, and with it the end.
fn Follower.watch(edit self, deadline: MonotonicTime) -> (State, Size) {
  claim if succeeds { has_printed_spool(old @at, @at) }
  claim before offsets.save(folder, file, offset) {
    is_held(old @turn, folder, file) and has_printed_spool(old @at, offset)
  }

  run = @run
  spool = @spool
  tasks.all(
    () => @print_until_canceled(),
    () => {
      state = run.wait_while(deadline - Clock.monotonic(), now => now.is_active())
      end = reading.readable_end(run, spool, state)
      tasks.cancel_siblings()
      (state, end)
    },
  ).1
}

// The other task of `watch` keeps track of the state, and cancels this one when its wait is over.
// Until then the run is active, so all that's in the spool counts as output, and only its size
// matters.
fn Follower.print_until_canceled(edit self) {
  claim if succeeds { has_printed_spool(old @at, @at) }
  claim before offsets.save(folder, file, offset) {
    is_held(old @turn, folder, file) and has_printed_spool(old @at, offset)
  }

  while tasks.yield_now() {
    invariant has_printed_spool(old @at, @at)

    size = @run.spool_size()
    @check_uncut(size)
    if @at < size {
      // A cancel would tear a write that's blocked.
      tasks.uncanceled(forever, () => @print_piece(size))
    } else {
      _ = tasks.sleep(runs.poll_interval)
    }

    if @is_save_due() { tasks.uncanceled(forever, () => @move_bookmark()) }
  }
}

fn Follower.finish(edit self, end: Size) {
  claim if succeeds { @at == max(old @at, end) and has_printed_spool(old @at, @at) }
  claim before offsets.save(folder, file, offset) {
    is_held(old @turn, folder, file) and has_printed_spool(old @at, offset)
  }

  @check_uncut(@spool.size())
  while @at < end {
    invariant has_printed_spool(old @at, @at)

    @print_piece(end)
    if @is_save_due() { @move_bookmark() }
  }

  @move_bookmark()
}

fn Follower.check_uncut(self, size: Size) {
  if size < @at {
    fail error.other("{@spool.name} has been cut short of what was printed")
  }
}

fn Follower.print_piece(edit self, end: Size) {
  require @at <= end

  piece_end = min(end, @at + piece_bytes)
  reading.print_range(@spool, @at, piece_end)
  @at = piece_end
}

fn Follower.is_save_due(self) -> Bool { Clock.monotonic() >= @next_save }

fn Follower.move_bookmark(edit self) {
  // Bytes that a power failure could still take away are never marked as read.
  claim before offsets.save(_, _, _) { io.Folder.sync(path: runs.spool_file) returned _ }

  turn = @turn else return
  if @saved_offset == @at { return }
  reading.sync_spool(@run)

  // If a finished run is removed, its bookmarks go too, but the rest can still be printed.
  offsets.save(turn.bookmark, reading.offset_file, @at) catch io.Error { reason: :missing, .. } {}
  @saved_offset = @at
  @next_save = Clock.monotonic() + save_interval
}
