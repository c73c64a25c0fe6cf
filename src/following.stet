// Prints a run's output as it's spooled. A follower shares nothing with the keeper but the spool,
// which it only reads, so it can't hold the job back.
import error
import io
import tasks
import ./lines
import ./offsets
import ./reading { BookmarkName, Turn }
import ./runs { Run }
import ./states { State }

// The bookmark moves between pieces, so they're small enough for a slow terminal.
const piece_bytes = 16 << 10

// A bookmark may be two seconds behind. The rest of that is left for a poll and the syncs.
const save_interval = 500ms

type Follower {
  run: read Run,
  spool: read io.File,
  at: Size,  // the first byte that hasn't been printed
  turn: Turn?,
  saved_offset: Size,
  next_save: MonotonicTime,
}

// Returns the state that `wait` would, once it has printed all that was spooled by then.
pub fn follow(run: Run, bookmark: BookmarkName?, last_lines: Size?, timeout: Duration) -> State {
  require bookmark is none or last_lines is none

  deadline = Clock.monotonic() + timeout
  turn = if bookmark is some(name) { some(reading.take_turn(run, name)) } else { none }
  spool = run.folder.open(runs.spool_file)
  has_time = Clock.monotonic() < deadline
  var state = run.state()
  var end = reading.readable_end(run, spool, state)
  start = if turn is some(held) {
    reading.load_bookmark(held.bookmark)
  } else if last_lines is some(count) {
    lines.start_of_last(spool, end, count)
  } else {
    0
  }

  var follower = Follower {
    run,
    spool,
    at: start,
    turn,
    saved_offset: start,
    next_save: Clock.monotonic() + save_interval,
  }

  if state.is_active() and has_time { (state, end) = follower.watch(deadline) }
  follower.finish(end)
  state
}

// Returns the final state, and how far to print. The wait has a task of its own, so that a slow
// reader can't put off the deadline, and with it the end.
fn Follower.watch(edit self, deadline: MonotonicTime) -> (State, Size) {
  run = @run
  spool = @spool
  tasks.all(
    () => @print_until_canceled(),
    () => {
      state = run.wait_while(deadline - Clock.monotonic(), now => now.is_active())
      end = reading.readable_end(run, spool, state)
      tasks.cancel_siblings()
      (state, end)
    },
  ).1
}

fn Follower.print_until_canceled(edit self) {
  while tasks.yield_now() {
    size = @run.spooled_bytes(:running)
    @check_uncut(size)
    if @at < size {
      // A cancel would tear a write that's blocked.
      tasks.uncanceled(forever, () => @print_piece(size))
    } else {
      _ = tasks.sleep(runs.poll_interval)
    }

    if @is_save_due() { tasks.uncanceled(forever, () => @move_bookmark()) }
  }
}

fn Follower.finish(edit self, end: Size) {
  @check_uncut(@spool.size())
  while @at < end {
    @print_piece(end)
    if @is_save_due() { @move_bookmark() }
  }

  @move_bookmark()
}

fn Follower.check_uncut(self, size: Size) {
  if size < @at {
    fail error.other("{@spool.name} has been cut short of what was printed")
  }
}

fn Follower.print_piece(edit self, end: Size) {
  require @at <= end

  piece_end = min(end, @at + piece_bytes)
  reading.print_range(@spool, @at, piece_end)
  @at = piece_end
}

fn Follower.is_save_due(self) -> Bool { Clock.monotonic() >= @next_save }

fn Follower.move_bookmark(edit self) {
  turn = @turn else return
  if @saved_offset == @at { return }

  // Bytes that a power failure could still take away are never marked as read.
  reading.sync_spool(@run)

  // If a finished run is removed, its bookmarks go too, but the rest can still be printed.
  offsets.save(turn.bookmark, reading.offset_file, @at) catch io.Error { reason: :missing, .. } {}
  @saved_offset = @at
  @next_save = Clock.monotonic() + save_interval
}
