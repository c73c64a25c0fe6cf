// A run folder. Its files are reached through the open folder and never by path, so a run that's
// removed and started again under the same name can't be mixed up with the old one.
import error
import io
import json { Json }
import tasks
import ./offsets
import ./processes
import ./records { Ending, Receipt }
import ./states { Evidence, State }

pub const receipt_file = "receipt.json"
pub const ending_file = "ending.json"
pub const spool_file = "output"
pub const synced_file = "output.synced"
pub const lock_file = "keeper.lock"

const poll_interval = 200ms

pub type Run { pub readonly folder: io.Folder, pub readonly receipt: Receipt }

pub fn Run.open(path: Path) -> Run {
  folder = io.Folder.open_to_edit(path)
  receipt = read_record<Receipt>(folder, receipt_file)
    else fail error.other("{path} has no receipt, so no job has been started there")
  Run { folder, receipt }
}

pub fn Run.state(self) -> State {
  // The keeper writes the ending before it lets go of the lock. So the lock has to be tried first,
  // or a run that finished between the two looks would seem to have been abandoned.
  claim before Run.ending(_) { Run.is_locked called }
  claim if succeeds and result is :finished(ending) { last Run.ending returned some(ending) }

  is_locked = @is_locked()
  states.judge(Evidence {
    ending: @ending(),
    is_locked,
    started_in: @receipt.scope,
    seen_from: processes.current_scope(),
    job: processes.presence(@receipt.job),
  })
}

// Returns the state once it no longer meets the condition, or as it is when the time is up.
pub fn Run.wait_while(self, timeout: Duration, condition: pure fn(State) -> Bool) -> State {
  claim if succeeds and result is :finished(ending) { last Run.ending returned some(ending) }

  began = Clock.monotonic()
  loop {
    state = @state()
    time_left = timeout - (Clock.monotonic() - began)
    if not condition(state) or time_left <= 0s { return state }
    if tasks.sleep(min(time_left, poll_interval)) is not :woke { return state }
  }
}

pub fn Run.ending(self) -> Ending? {
  ending = try read_record<Ending>(@folder, ending_file)

  // The keeper may not have synced the file's name, and a reported ending mustn't vanish later.
  @folder.sync() catch io.Error { reason: :read_only, .. } {}
  ending
}

// The keeper takes the lock before it writes the receipt, and the system releases it however the
// keeper ends. Those who only look share it, so they never take each other for a keeper.
fn Run.is_locked(self) -> Bool {
  @folder.open(lock_file).lock(0s, shared: true) catch io.Error { reason: :busy, .. } {
    return true
  }

  false
}

// How much of the spool is known to be the job's output. After a power failure, the part that
// hadn't been synced may read as zeros.
pub fn Run.spooled_bytes(self, state: State) -> Size {
  match state {
    :finished(ending) => ending.output_bytes
    :lost => offsets.load(@folder, synced_file)
    :running | :orphaned | :abandoned | :unreachable => @folder.open(spool_file).size()
  }
}

// Returns none only if the file is missing.
fn read_record<T: Json + Owned>(folder: io.Folder, name: Str) -> T? {
  contents = folder.read(name) catch io.Error { reason: :missing, .. } { return none }
  json.decode_saved<T>(contents) catch e {
    fail error.other("{folder.name_of(name)} is damaged: {e}")
  }
}
