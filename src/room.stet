// The machine, and the remotes that are waiting for it to halt. Nothing here waits.
//
// Any number of commands may run between a halt and a waiter's turn to look. So the change that
// halts the machine also leaves its status for each waiter, where it stays until that waiter goes.
import shared_state { Table, Visitor }
import ./machine { Machine }
import ./status

pub type WaiterId = Size

// The status at each waiter's halt, or none until that has come.
type Halts = Table<WaiterId, Frozen<Text>?>

pub type Room { pub readonly machine: Machine, halts: Halts = Table(), next_waiter: WaiterId = 0 }
  claim every waiter: WaiterId {
    if @halts.has(waiter) { waiter < @next_waiter }
  }

  // Nobody is left waiting for a machine that has halted.
  claim every waiter: WaiterId {
    if @is_waiting(waiter) { @machine.is_running() }
  }

spec fn Room.is_waiting(self, waiter: WaiterId) -> Bool { @halts.get(waiter) is some(none) }

spec fn Room.is_told(self, waiter: WaiterId, line: Str) -> Bool {
  @halts.get(waiter) is some(some(halt)) and halt.value == line
}

pub fn Room.new(take machine: Machine) -> Room { Room { machine } }

pub fn Room.visit_tables(edit self, edit visitor: Visitor) { @halts.visit(edit visitor) }

// This is the only way to change the machine, so no halt can be missed.
pub fn Room.change<R: Owned, E>(edit self, action: fn(edit Machine) -> R fails E) -> R {
  // **All who were waiting get the status at the halt,** and nothing but a halt ends their wait.
  claim every waiter: WaiterId {
    if succeeds and (old self).is_waiting(waiter) {
      if @machine.is_running() {
        @is_waiting(waiter)
      } else {
        @is_told(waiter, status.line(@machine))
      }
    }
  }

  // **No later deal changes what they're told.**
  claim every waiter: WaiterId {
    (old self).is_waiting(waiter) or @halts.get(waiter) == (old self).halts.get(waiter)
  }

  was_running = @machine.is_running()
  answer = action(edit @machine)
  if was_running and not @machine.is_running() {
    announce(edit @halts, Frozen.of(status.line(@machine)))
  }

  answer
}

fn announce(edit halts: Halts, line: Frozen<Text>) {
  claim every waiter: WaiterId {
    halts.get(waiter)
      == if (old halts).get(waiter) is some(none) {
        some(some(line))
      } else {
        (old halts).get(waiter)
      }
  }

  waiting = halts.keys_where((_, halt) => halt is none)
  prove every waiter: WaiterId { waiting.has(waiter) == (halts.get(waiter) is some(none)) }
  for at, waiter in waiting {
    invariant every each: WaiterId {
      halts.get(each)
        == if waiting[..at].has(each) { some(some(line)) } else { (old halts).get(each) }
    }

    halts.put(waiter, line)
  }
}

// There's nothing to wait for if the machine is at rest.
pub fn Room.begin_wait(edit self) -> WaiterId? {
  claim (result is not none) == @machine.is_running()
  claim if result is some(waiter) { @is_waiting(waiter) and not (old self).halts.has(waiter) }
  claim every other: WaiterId {
    result == other or @halts.get(other) == (old self).halts.get(other)
  }

  if not @machine.is_running() { return none }
  waiter = @next_waiter
  @next_waiter += 1
  @halts.put(waiter, none)
  waiter
}

pub fn Room.has_halt(self, waiter: WaiterId) -> Bool { @halts.get(waiter) is some(some(_)) }

// The status at the waiter's halt, or as it stands if that hasn't come.
pub fn Room.status_for(self, waiter: WaiterId) -> Text {
  claim if @is_waiting(waiter) { result == status.line(@machine) } else { @is_told(waiter, result) }

  if @halts.at(waiter) is some(line) { line.value } else { status.line(@machine) }
}

pub fn Room.end_wait(edit self, waiter: WaiterId) {
  claim not @halts.has(waiter)
  claim every other: WaiterId {
    other == waiter or @halts.get(other) == (old self).halts.get(other)
  }

  @halts.remove(waiter)
}
