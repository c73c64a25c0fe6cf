// A run folder. Its files are reached through the open folder and never by path, so a run that's
// removed and started again under the same name can't be mixed up with the old one.
import error
import io
import json { Json }
import tasks
import ./offsets
import ./processes { Processes }
import ./records { Ending, Receipt }
import ./states { Evidence, State }

pub const receipt_file = "receipt.json"
pub const ending_file = "ending.json"
pub const spool_file = "output"
pub const synced_file = "output.synced"
pub const lock_file = "keeper.lock"

pub const poll_interval = 200ms

pub type Run { pub readonly folder: io.Folder, pub readonly receipt: Receipt }

pub fn Run.open(path: Path) -> Run {
  claim if succeeds {
    any io.Folder.read(from, name, _) returned contents {
      identical(from, result.folder)
        and name == receipt_file
        and json.decode_saved<Receipt>(contents) == result.receipt
    }
  }

  folder = io.Folder.open_to_edit(path)
  receipt = read_record<Receipt>(folder, receipt_file)
    else fail error.other("{path} has no receipt, so no job has been started there")
  Run { folder, receipt }
}

pub fn Run.state(self) -> State {
  // The keeper writes the ending before it lets go of the lock. So the lock has to be tried first,
  // or a run that finished between the two looks would seem to have been abandoned.
  claim before Run.ending(_, _) { Run.is_locked called }
  claim before Run.ending(_, has_keeper) { not has_keeper or @was_lock_busy() }
  claim Run.is_locked.calls.size <= 1
  claim if succeeds and result is :finished(ending) { last Run.ending returned some(ending) }

  // The state is judged from what has just been seen of this run.
  claim if succeeds {
    (last states.judge returned state and state == result)
      or (result is :finished(_) and Run.is_locked failed io.Error { reason: :missing, .. })
  }

  claim before states.judge(evidence) {
    (last Run.ending returned ending and ending == evidence.ending)
      and (if evidence.is_locked { @was_lock_busy() } else { @was_lock_free() })
      and evidence.started_in == @receipt.scope
      and (last processes.current_scope returned scope and scope == evidence.seen_from)
      and (last processes.presence(id) returned job and id == @receipt.job and job == evidence.job)
  }

  // A run is only given up on proof, and never because something couldn't be read.
  claim if succeeds and result is :abandoned {
    @was_lock_free() and processes.was_seen_gone(@receipt.job)
  }

  claim if succeeds and result is :lost { @was_lock_free() and @was_other_boot_seen() }

  // The lock is an empty file, which a cleanup may have removed. An ending stands without it.
  is_locked = @is_locked() catch e {
    if e.reason is :missing and @ending(has_keeper: false) is some(ending) {
      return :finished(ending)
    }

    fail e
  }

  states.judge(Evidence {
    ending: @ending(has_keeper: is_locked),
    is_locked,
    started_in: @receipt.scope,
    seen_from: processes.current_scope(),
    job: processes.presence(@receipt.job),
  })
}

// Whether `file` came from opening this name in the run's folder.
pub spec fn Run.has_opened(self, name: Str, file: io.File) -> Bool {
  any io.Folder.open(folder, asked) returned opened {
    identical(folder, @folder) and asked == name and identical(opened, file)
  }
}

pub spec fn Run.was_lock_free(self) -> Bool {
  any io.File.lock(file, _, _) returned _ { @has_opened(lock_file, file) }
}

spec fn Run.was_lock_busy(self) -> Bool {
  any io.File.lock(file, _, _) failed e { @has_opened(lock_file, file) and e.reason is :busy }
}

pub spec fn Run.was_other_boot_seen(self) -> Bool {
  any Processes.boot_id() returned boot_id { boot_id != @receipt.scope.boot_id }
}

// Returns the state once it no longer meets the condition, or as it is when the time is up.
pub fn Run.wait_while(self, timeout: Duration, condition: pure fn(State) -> Bool) -> State {
  claim if succeeds and result is :finished(ending) { last Run.ending returned some(ending) }

  began = Clock.monotonic()
  loop {
    state = @state()
    time_left = timeout - (Clock.monotonic() - began)
    if not condition(state) or time_left <= 0s { return state }
    if tasks.sleep(min(time_left, poll_interval)) is not :woke { return state }
  }
}

pub fn Run.ending(self, has_keeper: Bool) -> Ending? {
  claim before io.Folder.read(folder, name, _) {
    identical(folder, @folder) and name == ending_file
  }

  claim if succeeds and result is some(found) {
    any io.Folder.read(_, _, _) returned contents { json.decode_saved<Ending>(contents) == found }
  }

  claim if succeeds and result is none {
    any io.Folder.read(_, _, _) failed e {
      e.reason is :missing or (has_keeper and e.reason is :is_folder | :link | :not_file)
    }
  }

  // What isn't a file isn't an ending, and a live keeper may yet save one in its place.
  recorded = read_record<Ending>(@folder, ending_file) catch io.Error(e) {
    if has_keeper and e.reason is :is_folder | :link | :not_file { return none }
    fail e
  }

  ending = try recorded

  // The keeper may not have synced the file's name, and a reported ending mustn't vanish later.
  @folder.sync() catch io.Error { reason: :read_only, .. } {}
  ending
}

// The keeper takes the lock before it writes the receipt, and the system releases it however the
// keeper ends. Those who only look share it, so they never take each other for a keeper.
fn Run.is_locked(self) -> Bool {
  claim before io.File.lock(_, wait, is_shared) { wait == 0s and is_shared }

  file = @folder.open(lock_file)
  file.lock(0s, shared: true) catch io.Error { reason: :busy, .. } { return true }

  false
}

// How much of the spool is known to be the job's output. After a power failure, the part that
// hadn't been synced may read as zeros.
pub fn Run.spooled_bytes(self, state: State) -> Size {
  match state {
    :finished(ending) => ending.output_bytes
    :lost => offsets.load(@folder, synced_file)
    :running | :orphaned | :abandoned | :unreachable => @spool_size()
  }
}

// It opens the spool afresh, so it fails once that has been removed.
pub fn Run.spool_size(self) -> Size { @folder.open(spool_file).size() }

// Returns none only if the file is missing.
fn read_record<T: Json + Owned>(folder: io.Folder, name: Str) -> T? {
  contents = folder.read(name) catch io.Error { reason: :missing, .. } { return none }
  json.decode_saved<T>(contents) catch e {
    fail error.other("{folder.name_of(name)} is damaged: {e}")
  }
}
