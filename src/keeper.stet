// The three processes that start a run. Each is a copy of this program.
//
// - The launcher makes the run folder, starts the keeper in a session of its own, and exits.
// - The keeper holds the lock, writes the receipt, spools the output and writes the ending.
// - The gate is the keeper's child. It waits until the receipt has its pid and start time, and then
//   becomes the job, which keeps both. So no job ever runs unrecorded, even if the keeper is
//   killed.
import error
import exec
import file_details
import io
import json
import net
import sockets
import system
import tasks
import unix
import uuid
import ./orders { Orders, Origin, Words, keeper_words, program_name }
import ./processes
import ./records { Ending, Exit, ProcessId, Receipt, Scope, mark_variable }
import ./runs
import ./spools { Spool }
import ./states { State }
import ./stopping

// What came of the latest request to stop the job.
type Cancel = not_asked | carried_out | given_up

// The keeper sends this to the gate, and then to the launcher, once the receipt is durable.
const go_ahead = "go\n"

// After a cancel, how long the spool gets to reach the end of the pipe. It never will if a daemon
// has escaped from the job with the pipe open, or if the disk stays full.
pub const drain_wait = 5s

// An ending that can't be saved is tried again each second, for a minute.
const ending_pause = 1s
const ending_retries = 60

// Returns once the job has been let through the gate.
pub fn launch(orders: Orders) {
  claim before exec.start_detached(_, _) { file_details.make_folder(orders.run) returned _ }
  claim before exec.start_detached(_, options) { options.group is :new_session }

  exec.check_exists(job_command(orders.command)) catch e { fail cannot_run(orders.command, e) }

  // Of several launchers, only one can make the folder.
  file_details.make_folder(orders.run, 0o700)
  log: Path = "{orders.run}/keeper.log"

  // If a job is starting this run, its mark mustn't lead its own cancel to this keeper.
  unmarked = exec.unset(mark_variable)
  role = keeper_words(orders.options)
  keeper = start_copy(role, orders, unmarked, input: :discard, errors: :file(log, :append))
  answer = stream(keeper, :output).next() else []
  if answer != go_ahead {
    reason = system.unquoted_line(io.read_text(log).trim())
    fail error.other("the keeper stopped, so see `later status`. Its log says: {reason}")
  }
}

// SIGTERM cancels the run. The other two are caught only so that they can't kill the keeper.
pub fn keep(orders: Orders, origin: Origin) {
  sockets.receive_signals([:term, :hup, :int], signals => keep_run(orders, origin, signals))
}

fn keep_run(orders: Orders, origin: Origin, signals: sockets.SignalQueue) {
  // The job only begins, and is only stopped, by a true receipt.
  claim before save_receipt(into, saved) { was_locked(into) and is_true_receipt(saved, orders) }
  claim before open_gate(_) { save_receipt returned _ }
  claim before stopping.stop_job(id, scope, _, mark) { was_in_receipt(id, scope, mark) }

  // The job's pipe is read into just one spool, which is looked for once the job has ended.
  claim Spool.fill_from.calls.size <= 1
  claim before Spool.fill_from(spool, pipe) { is_new_spool(spool, orders) and is_output(pipe) }
  claim before Spool.confirm(spool) { exec.wait_for_end returned _ and was_filled(spool) }

  // The ending is true, and its last look for a cancel comes after the wait for the job.
  claim before save_ending(_, ending) { has_true_exit(ending) }
  claim before save_ending(_, ending) { has_true_cancel(ending) }
  claim before save_ending(_, ending) { has_true_output(ending) }
  claim before sockets.SignalQueue.next(_, wait) {
    if wait == 0s { Exec.wait_without_reaping returned _ }
  }

  folder = io.Folder.open_to_edit(orders.run)
  _lock = take_lock(folder)
  var spool = Spool.create(folder, limit: orders.options.max_output?.file_size())
  (job, receipt) = begin_job(folder, orders, origin)
  cancel = watch_job(job, receipt, edit spool, signals)
  save_ending(folder, conclude(job, cancel, edit spool))
}

// The lock lasts until the file is dropped.
fn take_lock(folder: io.Folder) -> io.File {
  file = folder.create_new(runs.lock_file, replacing: none)
  file.lock(0s)
  file
}

// Whoever can read the receipt finds the lock taken, so a starting run isn't called orphaned.
spec fn was_locked(folder: io.Folder) -> Bool {
  any io.Folder.create_new(parent, name) returned made {
    identical(parent, folder)
      and name == runs.lock_file
      and any io.File.lock(file, _, is_shared) returned _ {
        identical(file, made) and not is_shared
      }
  }
}

// Starts the gate, saves the receipt, and only then lets the gate become the job.
fn begin_job(folder: io.Folder, orders: Orders, origin: Origin) -> (exec.ChildId, Receipt) {
  mark = "{uuid.v4(Random.bytes(16))}"
  marked = exec.any_env(mark_variable, mark)

  // Until its ownership is given up, a failure kills the gate.
  child = start_copy(["gate"], orders, marked, input: :pipe, errors: :same_as_output).into_owner()
  receipt = Receipt {
    command: orders.command,
    started: Clock.now(),
    grace: orders.options.grace,
    scope: processes.current_scope(),
    keeper: processes.identify(Process.pid()),
    job: processes.identify(Exec.pid(child)),
    mark,
    max_output: orders.options.max_output,
  }

  save_receipt(folder, receipt)

  // A cancel spares this keeper. But if it has stopped the start, that mustn't go on to set off
  // work.
  if origin.is_cut_short() {
    fail error.other("the job didn't begin, since another run's `later start` was stopped")
  }

  job = child.into_id()
  open_gate(job)
  io.write_stdout(go_ahead) catch _ {}  // The launcher may have gone with its terminal.
  (job, receipt)
}

// It names this process and its child, and has the limit that was asked for.
spec fn is_true_receipt(saved: Receipt, orders: Orders) -> Bool {
  (last processes.current_scope returned scope and scope == saved.scope)
    and (any processes.identify(pid) returned id {
      id == saved.keeper and Process.pid returned pid
    })
    and (any processes.identify(pid) returned id { id == saved.job and Exec.pid returned pid })
    and saved.max_output == orders.options.max_output
}

spec fn was_in_receipt(job: ProcessId?, scope: Scope, mark: Text?) -> Bool {
  any save_receipt(_, saved) returned _ {
    job == saved.job and scope == saved.scope and mark == saved.mark
  }
}

// Spools the output and obeys any cancel, until the run is over. It doesn't collect the job, which
// even after its exit can vouch for its session, so a cancel finds the processes that it left
// behind.
fn watch_job(
  job: exec.ChildId,
  receipt: Receipt,
  edit spool: Spool,
  signals: sockets.SignalQueue,
) -> Cancel {
  (_, early_cancel) = tasks.race(
    () => {
      spool.fill_from(stream(job, :output))
      _ = Exec.wait_without_reaping(job)
    },
    () => obey_cancel(receipt, signals),
  )

  // At a shutdown the job gets SIGTERM too, and may exit with 0 before the keeper has read its own.
  was_asked_late = early_cancel is :not_asked and receive_cancel(signals, 0s)
  if was_asked_late { try_to_stop(receipt) } else { early_cancel }
}

// It's empty, and has the limit that was asked for.
spec fn is_new_spool(spool: Spool, orders: Orders) -> Bool {
  spool.size == 0 and spool.limit == orders.options.max_output?.file_size()
}

spec fn is_output(pipe: net.ConnId) -> Bool {
  any stream(_, which) returned opened { which is :output and opened == pipe }
}

spec fn was_filled(spool: Spool) -> Bool {
  any Spool.fill_from(filled, _) returned _ { identical(filled, spool) }
}

// The job may have closed its pipe long before it ended, so the spool is only looked for now.
fn conclude(job: exec.ChildId, cancel: Cancel, edit spool: Spool) -> Ending {
  exit = collect(job)
  spool.confirm()
  Ending {
    exit,
    ended: Clock.now(),
    was_canceled: cancel is not :not_asked,
    may_have_survivors: cancel is :given_up,
    output_bytes: spool.synced_size,
    is_output_complete: spool.is_complete(),
  }
}

// It has the exit that the system reported.
spec fn has_true_exit(ending: Ending) -> Bool {
  match ending.exit {
    :code(code) => last exec.wait_for_end returned :exited(code)
    :signal(signal) => last exec.wait_for_end returned :killed(signal)
  }
}

// It's canceled exactly if the keeper got SIGTERM. If not, its queue of signals was found empty. A
// canceled run is over exactly if the last try at stopping it saw all of its processes go.
spec fn has_true_cancel(ending: Ending) -> Bool {
  ending.was_canceled == (sockets.SignalQueue.next returned some(:term))
    and (ending.was_canceled or sockets.SignalQueue.next(wait: 0s) returned none)
    and State.finished(ending).is_over()
      == (not ending.was_canceled or last stopping.stop_job returned _)
}

// It comes after the output, and its account of that is the spool's.
spec fn has_true_output(ending: Ending) -> Bool {
  Spool.fill_from returned _
    and any Spool.confirm(spool) returned _ {
      ending.output_bytes == spool.synced_size
        and ending.is_output_complete == (not spool.has_lost_output and not spool.has_overflowed)
    }
}

// It returns by itself only once it has stopped the job.
fn obey_cancel(receipt: Receipt, signals: sockets.SignalQueue) -> Cancel {
  claim (result is not :not_asked) == (sockets.SignalQueue.next returned some(:term))
  claim (result is :carried_out) == (last stopping.stop_job returned _)

  var cancel = Cancel.not_asked
  while receive_cancel(signals, forever) {
    cancel = try_to_stop(receipt)
    if cancel is :given_up { continue }
    _ = tasks.sleep(drain_wait)
    break
  }

  cancel
}

// Skips other signals. Returns false if none comes in time, or if this task is canceled.
fn receive_cancel(signals: sockets.SignalQueue, wait: Duration) -> Bool {
  claim result == (sockets.SignalQueue.next returned some(:term))
  claim result or sockets.SignalQueue.next(wait: wait) returned none

  while signals.next(wait) is some(signal) {
    if signal is :term { return true }
  }

  false
}

fn try_to_stop(receipt: Receipt) -> Cancel {
  tasks.uncanceled(
    forever,
    () => stopping.stop_job(receipt.job, receipt.scope, receipt.grace, receipt.mark),
  ) catch e {
    Log.line("the job wasn't stopped: {e}")
    return :given_up
  }

  :carried_out
}

// Returns only if the job didn't begin. The exit codes are a shell's.
pub fn gate(command: Words) -> u8 {
  claim before exec.replace(_, _) {
    is_let_through returned true and last io.read_stdin returned word and word == go_ahead
  }

  if not is_let_through() { return 126 }
  reason = exec.replace(job_command(command), exec.Start { input: :discard })
  io.report(if reason is :missing { 127 } else { 126 }, "later: {cannot_run(command, reason)}")
}

// If the keeper dies first, the gate's input ends empty.
pub fn is_let_through() -> Bool { io.read_stdin() == go_ahead }

fn open_gate(job: exec.ChildId) {
  input = stream(job, :input)
  input.add(go_ahead)
  Net.close(input)
}

fn save_receipt(folder: io.Folder, receipt: Receipt) {
  // Unlike `save`, `save_new` can't replace an earlier run's receipt.
  claim never uses files except [io.Folder.sync, io.Folder.save_new]
  claim if succeeds {
    any io.Folder.save_new(into, name, line) returned _ {
      identical(into, folder)
        and name == runs.receipt_file
        and line.strip_suffix("\n") is some(text)
        and json.spells(text, receipt)
    }
  }

  folder.sync()  // A power failure mustn't leave a receipt without its lock and its spool.
  folder.save_new(runs.receipt_file, "{json.encode(receipt)}\n")
}

// A full disk is waited for without limit, and the minute starts afresh after it.
fn save_ending(folder: io.Folder, ending: Ending) {
  claim before io.Folder.save(into, name, line, _, is_durable) {
    identical(into, folder)
      and name == runs.ending_file
      and is_durable
      and line.strip_suffix("\n") is some(text)
      and json.spells(text, ending)
  }

  claim if succeeds { io.Folder.save returned _ }

  var failures = 0
  loop {
    folder.save(runs.ending_file, "{json.encode(ending)}\n") catch e {
      failures = if e.reason is :full { 0 } else { failures + 1 }
      if failures <= ending_retries and tasks.sleep(ending_pause) is :woke { continue }
      fail e
    }

    return
  }
}

fn collect(job: exec.ChildId) -> Exit {
  match exec.wait_for_end(job) {
    :exited(code) => :code(code)
    :killed(signal) => :signal(signal)
    :gone | :timed_out => panic("nothing else waits for the job, or cancels this wait")
  }
}

// The copy outlives this process, and has no terminal. Its output is a pipe to this process.
fn start_copy(
  role: [Text],
  orders: Orders,
  variable: exec.EnvVar,
  input: exec.Stdio,
  errors: exec.Stdio,
) -> exec.ChildId {
  words = role + [exec.path_argument(orders.run)] + orders.command
  options = exec.Start {
    input,
    output: :pipe,
    error: errors,
    group: :new_session,
    argv0: program_name,
    settings: [variable],
  }

  match exec.start_detached(exec.any_program("/proc/self/exe", words), options) {
    :started(child) => child
    :not_runnable => fail error.other("can't start `later {role[0]}`")
    :failed(reason) => fail error.other("can't start `later {role[0]}`: {reason}")
  }
}

fn stream(child: exec.ChildId, which: exec.Stream) -> net.ConnId {
  Exec.stream(child, which) else panic("the stream was started as a pipe")
}

fn job_command(command: Words) -> exec.Command { exec.any_program(command[0], command[1..]) }

fn cannot_run(command: Words, reason: system.FsError) -> error.Error {
  if reason is :invalid {
    return error.other("can't run {command[0]}: it isn't a program, and has no #! line")
  }

  error.other("can't run {command[0]}: {reason}")
}
