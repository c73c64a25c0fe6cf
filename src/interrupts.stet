// Lets work reach a safe place before Ctrl-C or the like ends the program.
import error
import sockets
import tasks
import unix

// If a signal would end the program, this cancels the work, waits for it, and then ends the program
// by that signal. With `sockets.until_signal`, a second Ctrl-C wouldn't wait.
pub fn cancel_and_exit<E: Shown>(work: fn() fails E) {
  (failure, received) = sockets.receive_signals(
    fatal_signals(),
    signals => tasks.race(
      () => {
        work() catch e { return error.other("{e}") }
        none
      },
      () => signals.next(),
    ),
  )

  if received is some(signal) {
    Signals.exit_with_signal(signal)
    tasks.quit(signal.exit_code())
  }

  if failure is some(e) { fail e }
}

// Leaves out those that the caller had this program ignore, which a queue would still receive.
fn fatal_signals() -> List<unix.SignalKind> {
  :held(level, caught) = Signals.catch([:int, :term, :hup, :quit], false, 0) else return []
  _ = Signals.release(level, false)
  caught
}
