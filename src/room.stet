// The machine, and the remotes that are waiting for it to halt. Nothing here waits.
//
// Any number of commands may run between a halt and a waiter's turn to look. So the change that
// halts the machine also leaves its status for each waiter, where it stays until that waiter goes.
import shared_state { Table, Visitor }
import ./machine { Machine }
import ./status

pub type WaiterId = Size

pub type Room {
  pub readonly machine: Machine,
  halts: Table<WaiterId, Frozen<Text>?> = Table(),  // none until that waiter's halt has come
  next_waiter: WaiterId = 0,
}

pub fn Room.new(take machine: Machine) -> Room { Room { machine } }

pub fn Room.visit_tables(edit self, edit visitor: Visitor) { @halts.visit(edit visitor) }

// This is the only way to change the machine, so no halt can be missed.
pub fn Room.change<R: Owned, E>(edit self, action: fn(edit Machine) -> R fails E) -> R {
  was_running = @machine.is_running()
  answer = action(edit @machine)
  if was_running and not @machine.is_running() { @announce_halt() }
  answer
}

fn Room.announce_halt(edit self) {
  line = Frozen.of(status.line(@machine))
  for waiter in @halts.keys_where((_, halt) => halt is none) { @halts.put(waiter, line) }
}

// There's nothing to wait for if the machine is at rest.
pub fn Room.begin_wait(edit self) -> WaiterId? {
  if not @machine.is_running() { return none }
  waiter = @next_waiter
  @next_waiter += 1
  @halts.put(waiter, none)
  waiter
}

pub fn Room.has_halted_for(self, waiter: WaiterId) -> Bool { @halts.get(waiter) is some(some(_)) }

// The status at the waiter's halt, or as it stands if that hasn't come.
pub fn Room.status_for(self, waiter: WaiterId) -> Text {
  if @halts.at(waiter) is some(line) { line.value } else { status.line(@machine) }
}

pub fn Room.end_wait(edit self, waiter: WaiterId) { @halts.remove(waiter) }
