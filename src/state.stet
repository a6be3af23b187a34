// The one machine that all connections share, and the motor that drives it. A change runs on a
// draft, so a command that's refused leaves the machine as it was.
import clock
import shared_state { SharedState }
import tasks
import ./machine { Machine }

pub shared port Shared = SharedState<Machine>

// Wakes its waiters when the machine starts or stops running.
pub const started_or_stopped = tasks.Notify.new()

pub fn change<R: Owned, E>(
  action: pure fn(edit Machine) -> R fails E allowing clock.Rerunnable,
) -> R {
  shared_state.change(Shared, (machine, tx) => {
    was_running = machine.is_running()
    answer = action(edit machine)
    if machine.is_running() != was_running { tx.wake_all(started_or_stopped) }
    answer
  })
}

pub fn is_running() -> Bool { shared_state.read(Shared, machine => machine.is_running()) }

// Moves a card each `card_time` while the machine is running, until the server shuts down.
pub fn run_motor(card_time: Duration) {
  while started_or_stopped.wait_until(forever, is_running) and tasks.sleep(card_time) is :woke {
    tasks.isolated(() => change((edit machine) => machine.tick())) catch report {
      Log.line("a deal was stopped by a bug: {report}")
      change((edit machine) => machine.stop()) catch _ {}  // A remote may have stopped it first.
    }
  }
}
