// later: starts a long command now, and collects its output and its ending in a later session.
import cli
import io
import ./reports
import ./runs { Run }
import ./states

// Starts a long command now, and collects its output and its ending later. RUN is a run's folder.
type Action =
  | status(run: cli.File)  // say what state the run is in

Action is cli.Cli

const error_code: u8 = 2

fn show_status(run: Run) -> u8 {
  claim if succeeds and result == 0 {
    last Run.ending returned some(ending) and states.is_success(ending)
  }

  state = run.state()
  details = reports.details(run.receipt, state, run.spooled_bytes())
  Console.print(reports.headline(state))
  for line in details { Console.print(line) }
  state.exit_code()
}

fn perform(action: Action) -> u8 {
  match action {
    :status(run) => show_status(Run.open(run.path()))
  }
}

pub fn main() -> u8 {
  action = cli.read<Action>("later") catch e { return cli.report(e) }
  perform(action) catch e { io.report(error_code, "later: {e}") }
}
