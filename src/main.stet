// later: starts a long command now, and collects its output and its ending in a later session.
import cli
import error
import io
import ./canceling
import ./following
import ./keeper
import ./lines { LineCount }
import ./marks
import ./orders { Orders, Origin, StartOptions, Words }
import ./processes
import ./reading { Start }
import ./records { Ending }
import ./reports
import ./runs { Run }
import ./states
import ./stopping

// Starts a long command now, and collects its output and its ending later. RUN is a run's folder.
type Action =
  // make the folder RUN, and start COMMAND, detached
  | start(run: cli.File, command: cli.Rest, StartOptions)
  | status(run: cli.File)             // say what state the run is in
  | wait(run: cli.File, WaitOptions)  // wait for the run to end, and say how it did
  | read(run: cli.File, ReadOptions)  // print the output that has been spooled so far
  // print the output as it comes, and say how the run ended
  | follow(run: cli.File, ReadOptions, WaitOptions)
  | cancel(run: cli.File)  // stop the job, and wait until it has gone
  // (internal) be a run's keeper
  | keep(run: cli.File, command: cli.Rest, StartOptions, Origin)
  | gate(run: cli.File, command: cli.Rest)  // (internal) become a run's job

data WaitOptions {
  timeout: Duration?,  // give up after this long, such as 90s or 2h
}

data ReadOptions {
  bookmark: reading.BookmarkName?,  // start where the last read or follow with this name stopped
  last: LineCount?,                 // start at the last N lines
} where bookmark is none or last is none, "--last can't be used with a bookmark"

Action is cli.Cli
ReadOptions is cli.Cli { bookmark as "-b --bookmark NAME", last as "-n --last N" }

// There's no way round the claims on who may be signaled.
claim never uses processes.Processes.signal except [stopping.stop_job, stopping.ask_keeper]
claim never uses stopping.stop_job except [cancel, keeper.keep_run]
claim never uses stopping.ask_keeper except [cancel]

const error_code: u8 = 2
const closed_pipe_code: u8 = 141  // as after SIGPIPE

fn show_status(run: Run) -> u8 {
  claim if succeeds and result == 0 {
    last Run.ending returned some(ending) and states.is_success(ending)
  }

  state = run.state()
  has_job_exited = processes.presence(run.receipt.job) is :gone
  details = reports.details(run.receipt, state, run.spooled_bytes(state), has_job_exited)
  Console.print(reports.headline(state))
  for line in details { Console.print(line) }
  state.exit_code()
}

fn wait_for(run: Run, timeout: Duration) -> u8 {
  claim if succeeds and result == 0 {
    last Run.ending returned some(ending) and states.is_success(ending)
  }

  state = run.wait_while(timeout, now => now.is_active())
  Console.print(reports.headline(state))
  state.exit_code()
}

// The command line has two options for this one choice, and they go no further than here.
fn ReadOptions.start(self) -> Start {
  claim match result {
    :beginning => @bookmark is none and @last is none
    :last_lines(count) => @last?.count == count
    :bookmark(name) => @bookmark == name
  }

  if @bookmark is some(name) { return :bookmark(name) }
  if @last is some(wanted) { :last_lines(wanted.count) } else { :beginning }
}

fn print_output(run: Run, start: Start) -> u8 {
  claim if succeeds and result == 0 { was_no_output_recorded() or reading.was_printed_from(start) }

  reading.print_from(run, start) catch io.Error(e) {
    if e.reason is :closed { return closed_pipe_code }
    _ = excuse_missing_spool(run, e)
  }

  0
}

fn follow(run: Run, start: Start, timeout: Duration) -> u8 {
  claim if succeeds and result == 0 {
    any Run.ending(_, _) returned some(ending) {
      states.is_success(ending)
        and (following.follow returned :finished(ending) or ending.output_bytes == 0)
    }
  }

  claim before following.follow(_, asked, _) { asked == start }
  claim never uses Stdout except [following.follow]

  state = following.follow(run, start, timeout) catch io.Error(e) {
    if e.reason is :closed { return closed_pipe_code }
    excuse_missing_spool(run, e) catch io.Error { reason: :missing, .. } {
      fail error.other("the run's folder, or a file in it, has been removed: {e}")
    }
  }

  io.print_error(reports.headline(state))
  state.exit_code()
}

// A cleanup of empty files takes the spool of a job that printed nothing. This returns the state of
// such a run, and passes on any other failure.
fn excuse_missing_spool(run: Run, failure: io.Error) -> states.State {
  if failure.reason is :missing and run.state() is :finished(ending) and ending.output_bytes == 0 {
    return :finished(ending)
  }

  fail failure
}

spec fn was_no_output_recorded() -> Bool {
  last Run.ending returned some(ending) and ending.output_bytes == 0
}

// Exits with 0 once nothing is known to be running, however the run ended.
fn cancel(run: Run) -> u8 {
  claim if succeeds and result == 0 {
    (last Run.ending returned some(ending) and states.State.finished(ending).is_over())
      or (run.was_lock_free()
        and (processes.was_seen_gone(run.receipt.job) or run.was_other_boot_seen()))
  }

  // In the run's boot and container, a whole search has to have found its mark on nobody alive.
  claim if succeeds and result == 0 and run.receipt.mark is some(mark) {
    marks.was_mark_seen_gone(mark)
      or any processes.current_scope() returned scope { scope != run.receipt.scope }
  }

  claim before stopping.ask_keeper(id, scope) {
    id == run.receipt.keeper and scope == run.receipt.scope
  }

  claim before stopping.stop_job(id, scope, _, mark) {
    (id is none or id == run.receipt.job)
      and scope == run.receipt.scope
      and mark == run.receipt.mark
  }

  state = canceling.stop_run(run) catch e {
    // An ending that warns of survivors is still reported, with its own code.
    now = run.state()
    if now is not :finished(Ending { may_have_survivors: true, .. }) { fail e }
    Log.line("later: {e}")
    now
  }

  Console.print(reports.headline(state))
  if state is :running {
    Log.line("later: the run hasn't ended. Its keeper.log may say why")
  }

  if state.is_over() { 0 } else { state.exit_code() }
}

// The command may follow a `--`.
fn command_words(rest: cli.Rest) -> Words {
  var words = rest.texts()
  if words.first() == "--" { words.remove(0) }
  Words.of(words) else fail error.other("a command is needed, as in `later start RUN make all`")
}

fn perform(action: Action) -> u8 {
  // A report begins with the state that was last seen. Later lines may quote the user's command.
  claim before Console.print(line) {
    Console.print called or (last Run.state returned state and line == reports.headline(state))
  }

  claim before Console.print(line) {
    Console.print called
      or line.contains("succeeded")
        == (last Run.ending returned some(ending) and states.is_success(ending))
  }

  claim never uses Stdout except [Console.print, print_output, following.follow, keeper.keep]
  claim if succeeds and action is :status(_) | :wait(_, _) {
    Console.print called and last Run.state returned state and result == state.exit_code()
  }

  // A read, a follow and a cancel are carried out as asked, and their codes are passed on.
  claim if succeeds and action is :read(_, options) {
    any print_output(_, asked) returned code { asked == options.start() and code == result }
  }

  claim if succeeds and action is :follow(_, options, _) {
    any follow(_, asked, _) returned code { asked == options.start() and code == result }
  }

  claim if succeeds and action is :cancel(_) { last cancel returned code and code == result }

  match action {
    :start(run, command, options) =>
      keeper.launch(Orders { run: run.path(), command: command_words(command), options })
    :status(run) => return show_status(Run.open(run.path()))
    :wait(run, options) => return wait_for(Run.open(run.path()), options.timeout else forever)
    :read(run, options) => return print_output(Run.open(run.path()), options.start())
    :follow(run, options, limit) =>
      return follow(Run.open(run.path()), options.start(), limit.timeout else forever)
    :cancel(run) => return cancel(Run.open(run.path()))
    :keep(run, command, options, origin) =>
      keeper.keep(Orders { run: run.path(), command: command_words(command), options }, origin)
    :gate(_, command) => return keeper.gate(command_words(command))
  }

  0
}

pub fn main() -> u8 {
  claim every perform(_) returned code { result == code }
  claim if perform failed _ { result == 2 }
  claim perform called or cli.read failed _

  action = cli.read<Action>("later") catch e { return cli.report(e) }
  perform(action) catch e { io.report(error_code, "later: {e}") }
}
