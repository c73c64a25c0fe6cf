// Works out a run's state from what can be seen of it. It uses no ports.
import ./processes { Presence }
import ./records { Ending, Scope }

pub type State =
  | running           // The keeper is alive.
  | finished(Ending)  // The keeper recorded an ending.
  | orphaned          // The keeper has died, but the job is alive.
  | abandoned         // Both have gone, and left no ending.
  | lost              // The machine has restarted, and there's no ending.
  | unreachable       // The keeper has died, and the job is in another container, or hidden.

pub data Evidence {
  ending: Ending?,
  is_locked: Bool,
  started_in: Scope,
  seen_from: Scope,
  // This goes by the job's pid and start time. In another scope, a match is a coincidence.
  job: Presence,
}

pub fn judge(evidence: Evidence) -> State {
  claim if evidence.ending is some(ending) {
    result == :finished(ending)
  } else {
    result is not :finished(_)
  }

  claim (result is :running) == (evidence.ending is none and evidence.is_locked)
  spec is_unkept = evidence.ending is none and not evidence.is_locked
  spec is_same_scope = evidence.started_in == evidence.seen_from
  claim (result is :orphaned) == (is_unkept and is_same_scope and evidence.job is :alive)
  claim (result is :abandoned) == (is_unkept and is_same_scope and evidence.job is :gone)
  claim (result is :lost)
    == (is_unkept and evidence.started_in.boot_id != evidence.seen_from.boot_id)

  if evidence.ending is some(ending) { return :finished(ending) }
  if evidence.is_locked { return :running }
  if evidence.started_in.boot_id != evidence.seen_from.boot_id { return :lost }
  if evidence.started_in != evidence.seen_from { return :unreachable }
  match evidence.job {
    :alive => :orphaned
    :gone => :abandoned
    :hidden => :unreachable
  }
}

pub fn State.is_active(self) -> Bool { self is :running | :orphaned }

// Whether a cancel has nothing left to stop.
pub fn State.is_over(self) -> Bool {
  match self {
    :finished(ending) => not ending.may_have_survivors
    :abandoned | :lost => true
    :running | :orphaned | :unreachable => false
  }
}

// A canceled job may exit with 0 without having done its work.
pub fn is_success(ending: Ending) -> Bool {
  claim result
    == (ending.exit == :code(0) and not ending.was_canceled and ending.is_output_complete)

  ending.exit is :code(0) and not ending.was_canceled and ending.is_output_complete
}

// The job's own code isn't passed on, so that it can't be confused with a state. 2 is for errors.
pub fn State.exit_code(self) -> u8 {
  claim (result == 0) == (self is :finished(ending) and is_success(ending))

  match self {
    :finished(ending) => if is_success(ending) { 0 } else { 1 }
    :running => 3
    :orphaned => 4
    :abandoned => 5
    :lost => 6
    :unreachable => 7
  }
}

pub proof fn no_success_without_an_ending(evidence: Evidence) {
  claim if evidence.ending is none { judge(evidence).exit_code() != 0 }
}
