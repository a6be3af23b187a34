// The one machine that all connections share, the remotes that are waiting for it to halt, and the
// motor that drives it. A change runs on a draft, so a command that's refused leaves the machine as
// it was.
import clock
import shared_state { SharedState }
import tasks
import ./machine { Machine }
import ./room { Room, WaiterId }

pub shared port Shared = SharedState<Room>

// Wakes the motor when the machine starts, and the waiting remotes when it halts.
pub const started_or_halted = tasks.Notify.new()

pub fn change<R: Owned, E>(
  action: pure fn(edit Machine) -> R fails E allowing clock.Rerunnable,
) -> R {
  shared_state.change(Shared, (room, tx) => {
    was_running = room.machine.is_running()
    answer = room.change(action)
    if room.machine.is_running() != was_running { tx.wake_all(started_or_halted) }
    answer
  })
}

pub fn is_running() -> Bool { shared_state.read(Shared, room => room.machine.is_running()) }

// A remote's place among the waiters, which is given up however its WAIT ends.
pub unique type Waiter { id: WaiterId } cleanup end_wait(id)

// Returns none if the machine is at rest.
pub fn begin_wait() -> Waiter? {
  if not is_running() { return none }  // This saves making a draft.
  Waiter { id: try shared_state.change(Shared, (room, _) => room.begin_wait()) }
}

fn end_wait(id: WaiterId) { shared_state.change(Shared, (room, _) => room.end_wait(id)) }

pub fn Waiter.has_halt(self) -> Bool { shared_state.read(Shared, room => room.has_halt(@id)) }

pub fn Waiter.status(self) -> Text { shared_state.read(Shared, room => room.status_for(@id)) }

// Moves a card each `card_time` while the machine is running, until the server shuts down.
pub fn run_motor(card_time: Duration) {
  while started_or_halted.wait_until(forever, is_running) and tasks.sleep(card_time) is :woke {
    tasks.isolated(() => change((edit machine) => machine.tick())) catch report {
      Log.line("a deal was stopped by a bug: {report}")
      change((edit machine) => machine.stop()) catch _ {}  // A remote may have stopped it first.
    }
  }
}
