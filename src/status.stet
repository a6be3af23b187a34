// The status line, which is the reply to most commands.
import ./machine { Machine }

pub fn line(machine: Machine) -> Text {
  "idle hopper={machine.hopper.size} deck={machine.deck.size}"
}
