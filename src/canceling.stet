// Stops what's left of a run. A live keeper is asked to do that, and otherwise it's done from here.
import error
import io
import ./interrupts
import ./keeper
import ./processes
import ./records { ProcessId }
import ./runs { Run }
import ./states { State }
import ./stopping
import ./surveys

// How long a keeper is allowed for saving the ending.
const ending_wait = 15s

// Returns the state that the run is left in.
pub fn stop_run(run: Run) -> State {
  if run.state() is :running { stop_through_keeper(run) }

  // The keeper may have died long ago, or just now.
  state = run.state()
  match state {
    // The keeper has had its time, and the run hasn't ended.
    :running => check_no_survivors(run)

    :orphaned => {
      stop_processes(run, run.receipt.job)
      return run.state()
    }

    // Even a keeper that was asked may have ended the run before it read the request.
    :finished(_) | :abandoned => stop_leftovers(run)

    // Its processes can't be reached from here.
    :lost | :unreachable => {}
  }

  state
}

// Returns once the run is no longer running, or the keeper has had time for every step of a stop.
fn stop_through_keeper(run: Run) {
  receipt = run.receipt
  stopping.ask_keeper(receipt.keeper, receipt.scope)

  // A keeper that has collected its job only tries to save the ending, which may take long.
  if receipt.mark is not none and processes.find(receipt.job) is none { stop_leftovers(run) }
  patience = receipt.grace + stopping.kill_wait + keeper.drain_wait + ending_wait
  _ = run.wait_while(patience, now => now is :running)
}

// Only a run that has a mark is searched.
fn check_no_survivors(run: Run) {
  if run.receipt.mark is some(mark) and surveys.has_survivors(run.receipt.job, mark) {
    fail error.other("some of the job's processes haven't been stopped. Its keeper.log may say why")
  }
}

// The job has ended, so only its mark leads to these, and only in its own boot and container.
fn stop_leftovers(run: Run) {
  if processes.current_scope() == run.receipt.scope { stop_processes(run, none) }
}

// Does what a keeper would. Cancels take turns, or one could resume what another has paused, and
// two that have the run's mark could pause each other for good. But it's better to go out of turn
// than not to stop the job.
fn stop_processes(run: Run, job: ProcessId?) {
  receipt = run.receipt
  _turn: io.Lock? = run.folder.lock(receipt.grace + stopping.kill_wait) catch _ { none }
  interrupts.cancel_and_exit(
    () => stopping.stop_job(job, receipt.scope, receipt.grace, receipt.mark)
  )
}
