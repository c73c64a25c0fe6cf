const here = Scope { boot_id: "boot-1", init_start_time: 5 }
const after_reboot = Scope { boot_id: "boot-2", init_start_time: 5 }
const container = Scope { boot_id: "boot-1", init_start_time: 900 }

const clean = Ending {
  exit: :code(0),
  ended: Moment.epoch(),
  was_canceled: false,
  output_bytes: 0,
  is_output_complete: true,
}

fn unended(is_locked: Bool, seen_from: Scope, job: Presence) -> State {
  judge(Evidence { ending: none, is_locked, started_in: here, seen_from, job })
}

test unended {
  true, here, :alive          => :running
  true, here, :hidden         => :running
  true, here, :gone           => :running
  true, container, :gone      => :running
  false, here, :alive         => :orphaned
  false, here, :gone          => :abandoned
  false, here, :hidden        => :unreachable
  false, after_reboot, :gone  => :lost
  false, after_reboot, :alive => :lost
  false, container, :alive    => :unreachable
}

test "an ending stands, whatever else is seen" (evidence: Evidence) {
  expect judge(Evidence { ..evidence, ending: clean }) == :finished(clean)
}

fn code_for(ending: Ending) -> u8 { State.finished(ending).exit_code() }

test code_for {
  clean                                         => 0
  Ending { ..clean, exit: :code(3) }            => 1
  Ending { ..clean, exit: :signal(9) }          => 1
  Ending { ..clean, was_canceled: true }        => 1
  Ending { ..clean, is_output_complete: false } => 1
}
