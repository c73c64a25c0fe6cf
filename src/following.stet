// Prints a run's output as it's spooled. A follower shares nothing with the keeper but the spool,
// which it only reads, so it can't hold the job back.
import error
import io
import tasks
import ./lines
import ./reading
import ./runs { Run }
import ./states { State }

const piece_bytes = 16 << 10

type Follower {
  run: read Run,
  spool: read io.File,
  at: Size,  // the first byte that hasn't been printed
}

// Returns the state that `wait` would, once it has printed all that was spooled by then.
pub fn follow(run: Run, last_lines: Size?, timeout: Duration) -> State {
  deadline = Clock.monotonic() + timeout
  spool = run.folder.open(runs.spool_file)
  has_time = Clock.monotonic() < deadline
  var state = run.state()
  var end = reading.readable_end(run, spool, state)
  start = if last_lines is some(count) { lines.start_of_last(spool, end, count) } else { 0 }

  var follower = Follower { run, spool, at: start }
  if state.is_active() and has_time { (state, end) = follower.watch(deadline) }
  follower.finish(end)
  state
}

// Returns the final state, and how far to print. The wait has a task of its own, so that a slow
// reader can't put off the deadline, and with it the end.
fn Follower.watch(edit self, deadline: MonotonicTime) -> (State, Size) {
  run = @run
  spool = @spool
  tasks.all(
    () => @print_until_canceled(),
    () => {
      state = run.wait_while(deadline - Clock.monotonic(), now => now.is_active())
      end = reading.readable_end(run, spool, state)
      tasks.cancel_siblings()
      (state, end)
    },
  ).1
}

fn Follower.print_until_canceled(edit self) {
  while tasks.yield_now() {
    size = @run.spooled_bytes(:running)
    @check_uncut(size)
    if @at < size {
      // A cancel would tear a write that's blocked.
      tasks.uncanceled(forever, () => @print_piece(size))
    } else {
      _ = tasks.sleep(runs.poll_interval)
    }
  }
}

fn Follower.finish(edit self, end: Size) {
  @check_uncut(@spool.size())
  while @at < end { @print_piece(end) }
}

fn Follower.check_uncut(self, size: Size) {
  if size < @at {
    fail error.other("{@spool.name} has been cut short of what was printed")
  }
}

fn Follower.print_piece(edit self, end: Size) {
  require @at <= end

  piece_end = min(end, @at + piece_bytes)
  reading.print_range(@spool, @at, piece_end)
  @at = piece_end
}
