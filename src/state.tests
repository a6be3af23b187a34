import sim
import system { FakeLog }
import ./cards
import ./request { Request }

// No input makes a move panic, so this stands in for a bug. It spoils any deal that needs a
// shuffle.
shared type BrokenRandom {}

BrokenRandom is Random {
  fn below(self, _n: Int) -> Int { panic("no random numbers") }

  fn bytes(self, _n: Int) -> List<u8> { panic("no random bytes") }
}

fn deal_and_wait(request: Request) {
  change((edit machine) => machine.start(request))
  expect started_or_halted.wait_until(1m, () => not is_running())
}

test "a panic stops only its own deal, which is logged and gives back every card"
    with Shared = shared_state.new(Room(Machine(4))),
      Random = BrokenRandom {},
      Log = FakeLog.new() {
  sim.allow_panics(1)
  tasks.cancel_when(
    () => {
      change((edit machine) => machine.load(cards.canasta))
      deal_and_wait(Request.shuffle(4, 11))
      expect shared_state.read(Shared, room => room.machine.phase == :idle(cards.canasta))

      // This names every card, so the motor has no need of random numbers.
      order = cards.canasta.reversed()
      deal_and_wait(Request.teaching([order], []))
      expect change((edit machine) => machine.take_hand(0, "mabel-key")) == order
    },
    () => run_motor(20ms),
  )
  expect Log.lines.count(line => line.contains("a deal was stopped by a bug")) == 1
}

test "waiters that are slow to look each keep their own halt, until they go"
    with Shared = shared_state.new(Room(Machine(4)), Room.visit_tables) {
  var waiters = List<Waiter>()
  for _ in 0..100 {
    expect begin_wait() is none
    change((edit machine) => machine.load([:joker]))
    change((edit machine) => machine.start(Request.shuffle(4, 11)))
    waiters.push(begin_wait() else panic("the machine is running"))
    change((edit machine) => machine.stop())
  }

  for at, waiter in waiters { expect waiter.status() == "idle hopper={at + 1} deck=108" }

  ids = waiters.map(waiter => waiter.id)
  waiters.clear()
  for id in ids {
    expect not shared_state.read(Shared, room => room.has_halt(id))
  }
}
