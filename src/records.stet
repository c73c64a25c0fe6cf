// What a keeper records about its run. Both records are written once, and never change.
import json { Json }
import time
import ./sizes { OutputLimit }

pub type Pid = Int where it > 0

// Linux reuses a pid, but not with the same start time, which counts ticks from the boot.
pub data ProcessId { pid: Pid, start_time: Int }

// Where a ProcessId means something. Each boot counts pids and ticks afresh, and each container has
// its own pids, so a container is told by when its process 1 started. That's none if /proc hides
// it.
pub data Scope { boot_id: Text, init_start_time: Int? }

// The job gets this variable, and its processes inherit it. Its value is the run's mark.
pub const mark_variable = "LATER_RUN"

// Written before the job is allowed to begin.
pub data Receipt {
  command: List<Text>,
  started: Moment,
  grace: time.Milliseconds,  // from SIGTERM to SIGKILL, if the run is canceled
  scope: Scope,
  keeper: ProcessId,
  job: ProcessId,
  mark: Text? = none,  // No other run has it. Older receipts have none.
  max_output: OutputLimit? = none,
}

pub type Exit = code(Int) | signal(Int)

// Written once the job has exited and its spooled output is durable.
pub data Ending {
  exit: Exit,
  ended: Moment,
  was_canceled: Bool,
  may_have_survivors: Bool = false,  // The cancel didn't see all of the job's processes go.
  output_bytes: Size,
  is_output_complete: Bool,
} where was_canceled or not may_have_survivors

pub Receipt is Json { is_saved = true }

// Defaults are left out, since an older build refuses a field that it doesn't know.
pub Ending is Json {
  is_saved = true
  omits_defaults = true
}
