// The dealing machine, and what it allows when. Nothing here waits.
import ./cards { Card, max_cards }
import ./refusal { Refusal }

pub type Machine {
  pub readonly deck: List<Card> = cards.canasta,  // the cards that there should be
  pub readonly hopper: List<Card> = [],
}

pub fn Machine.new() -> Machine { Machine {} }

// Adds cards to the hopper, to be fed after those that are already there.
pub fn Machine.load(edit self, stack: [Card]) {
  if @hopper.size + stack.size > max_cards { fail Refusal.too_many_cards }
  @hopper.extend(stack)
}

// Picks the named cards out of the hopper.
pub fn Machine.remove(edit self, unwanted: [Card]) {
  if not cards.includes(@hopper, unwanted) { fail Refusal.not_in_hopper }
  @hopper = cards.without(@hopper, unwanted)
}

pub fn Machine.unload(edit self) { @hopper.clear() }

pub fn Machine.declare(edit self, deck: [Card]) { @deck = copy deck }
