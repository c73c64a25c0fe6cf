// Puts a run's state into words. The first word of a report is the state's name, for scripts.
import printf
import shlex
import unix
import ./records { Ending, Exit, Receipt }
import ./sizes { OutputLimit }
import ./states { State }

pub fn headline(state: State) -> Text {
  claim result.contains("succeeded") == (state is :finished(ending) and states.is_success(ending))
  claim result.starts_with(match state {
    :running => "running: "
    :finished(_) => "finished: "
    :orphaned => "orphaned: "
    :abandoned => "abandoned: "
    :lost => "lost: "
    :unreachable => "unreachable: "
  })

  match state {
    :running => "running: its keeper is alive, and has recorded no ending yet"
    :finished(ending) => "finished: {outcome(ending)}"
    :orphaned =>
      "orphaned: the job is alive, but its keeper has died, so no ending will be recorded"
    :abandoned => "abandoned: the keeper and the job have gone, and no ending was recorded"
    :lost => "lost: it was started in another boot, and no ending was recorded"
    :unreachable => "unreachable: the keeper has died, and the job was started in another container, or /proc hides it"
  }
}

fn outcome(ending: Ending) -> Text {
  if states.is_success(ending) { return "succeeded" }
  verdict = if ending.was_canceled { "canceled" } else { "failed" }
  loss = if ending.is_output_complete { "" } else { ", and the end of its output may be missing" }
  survivors = if ending.may_have_survivors {
    ", but some of its processes may still be running"
  } else {
    ""
  }

  "{verdict}, the job {exit_phrase(ending.exit)}{survivors}{loss}"
}

fn exit_phrase(exit: Exit) -> Text {
  match exit {
    :code(code) => "exited with code {code}"
    :signal(number) => {
      kind = unix.SignalKind.of_number(number) else return "was killed by signal {number}"
      "was killed by signal {number} (SIG{kind.name.upper_ascii()})"
    }
  }
}

pub fn details(
  receipt: Receipt,
  state: State,
  spooled_bytes: Size,
  has_job_exited: Bool,
) -> List<Text> {
  var lines: List<Text> = [
    "command: {shlex.join(receipt.command)}",
    "pids:    job {receipt.job.pid}, keeper {receipt.keeper.pid}",
    "started: {receipt.started}",
  ]

  if state is :finished(ending) { lines.push("ended:   {ending.ended}") }
  lines.push("output:  {spooled_bytes.with_noun("byte", "bytes")}")
  if receipt.max_output is some(limit) {
    lines.push("limit:   {limit_phrase(limit, spooled_bytes)}")
  }

  if state is :running and has_job_exited {
    lines.push(
      "note:    the job has exited, but something holds its output open, or the disk is full"
    )
  }

  lines.map(line => printf.replace_control_chars(line))
}

fn limit_phrase(limit: OutputLimit, spooled_bytes: Size) -> Text {
  size = limit.file_size() else return "{limit.text().with_commas()} bytes"
  amount = size.with_noun("byte", "bytes")
  if spooled_bytes >= size { "{amount}, reached" } else { amount }
}
