// What a launcher tells its keeper, and the command line that carries it:
//
//     later keep --launcher=PID --grace=10000ms [--max-output=SIZE] [--nested] RUN COMMAND...
//
// `keeper_words` writes it, the keeper's `main` reads it into the types here, and a cancel reads
// its beginning from /proc by `launcher_in`. That cancel may be of another build, so the first
// three words have to stay as they are.
import cli
import unix
import ./records { Pid, mark_variable }
import ./sizes { OutputLimit }

// The first word of a keeper's command line, whatever the program's file is called.
pub const program_name = "later"

const keep_word = "keep"
const launcher_option = "--launcher="

// A program and its arguments.
pub type Words = List<Text> where it.size > 0

// The run that the user asked for.
pub data Orders { run: Path, command: Words, options: StartOptions }

pub data StartOptions {
  grace: Duration = 10s,  // how long a cancel waits between SIGTERM and SIGKILL
  // keep only the first SIZE bytes of output, such as 4096, 64K, 500M or 2G
  max_output: OutputLimit?,
}

pub data Origin {
  launcher: Pid?,  // the process that started this keeper, for a cancel to see
  nested: Bool,    // that process has a run's mark
}

pub StartOptions is cli.Cli { max_output as "--max-output SIZE" }
pub Origin is cli.Cli

// The words between the program's name and RUN, for a keeper that this process launches.
pub fn keeper_words(options: StartOptions) -> List<Text> {
  var words: List<Text> = [
    keep_word,
    "{launcher_option}{Process.pid()}",
    "--grace={options.grace.ms()}ms",
  ]

  if options.max_output is some(limit) { words.push("--max-output={limit}") }
  if Env.get(mark_variable) is not none { words.push("--nested") }
  words
}

// Takes a command line as /proc has it. Returns none unless it's a keeper's.
pub fn launcher_in(command_line: [u8]) -> Int? {
  [program, role, option, ..] = command_line.split(0).list() else return none
  if program != program_name or role != keep_word { return none }
  (try option.strip_prefix(launcher_option)).to_int()
}

// Whether the launcher was one of another run's processes, and has gone, as that run's cancel would
// have it. A launcher that's left alone waits for its keeper.
pub fn Origin.is_cut_short(self) -> Bool {
  @nested and @launcher is some(pid) and Process.identity().parent != pid
}
