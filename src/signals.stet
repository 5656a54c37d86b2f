// Lets the program finish its last save when a signal would have ended it at once.
import sockets
import tasks

// How long the program has to finish after a signal such as SIGTERM.
pub const time_to_stop = 5s

// A signal that would end the program cancels `work` instead, so that it has time to save. The
// program then exits by that signal, once main has returned.
//
// It takes two ways of catching them. `until_signal` accepts only the five requests to stop, and
// any other signal has to be read from a queue.
pub fn until_any<R: Owned, E>(work: fn() -> R fails E) -> R {
  (answer, received) =
    sockets.until_signal([:term, :int, :hup, :quit, :xcpu], time_to_stop, () => until_other(work))
  if received is some(signal) { Signals.exit_with_signal(signal) }
  answer
}

// These also end a program that doesn't catch them. SIGIO, SIGPWR and the real-time signals are
// left out, so that the list is the same on a Mac.
fn until_other<R: Owned, E>(work: fn() -> R fails E) -> R {
  sockets.receive_signals([:usr1, :usr2, :alrm, :vtalrm, :prof], queue => {
    tasks.cancel_when(work, () => {
      if queue.next() is some(signal) { Signals.exit_with_signal(signal) }
    })
  })
}
