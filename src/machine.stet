// The dealing machine, and what it allows when. Nothing here waits.
import ./cards { Card, max_cards }
import ./refusal { Refusal }

pub type Machine { pub readonly hopper: List<Card> = [] }

pub fn Machine.new() -> Machine { Machine {} }

// Adds cards to the hopper, to be fed after those that are already there.
pub fn Machine.load(edit self, stack: [Card]) {
  if @hopper.size + stack.size > max_cards { fail Refusal.too_many_cards }
  @hopper.extend(stack)
}
