// Proves that a complete deck gets dealt, by driving the machine as the motor and a helper would.
// Nothing calls this code, and main.stet imports it so that it's proved.
import cost
import ./cards { Card }
import ./machine { Machine }
import ./request { Hand, Request }

// **Completion.** From any point in a deal of exactly the deck, with any jam planned, play begins
// with all that was asked for. All it takes is that a hard jam is cleared.
pub fn complete_deck_is_dealt(edit machine: Machine, request: Request) -> ProofOnly<Bool>
    fails nothing {
  proved require is_dealing(machine, request) and is_permutation(machine.held(), machine.deck)
  claim result
  claim terminates
  claim cost.wait_time() <= 0s

  while machine.phase is not :playing(_) {
    invariant is_permutation(machine.held(), machine.deck)
    invariant is_dealing(machine, request) or has_dealt(machine, request)
    decreases (jam_steps_left(machine), moves_left(machine))

    if machine.phase is :jammed(_, _) {
      machine.clear_jam() catch _ { return proof_only(false) }
    } else {
      machine.tick()
    }
  }

  proof_only(has_dealt(machine, request))
}

// After a teaching deal, each seat has the hand that was written for it, and the pile begins as
// asked.
pub proof fn taught_cards_are_in_place(machine: Machine, hands: [Hand], pile_top: [Card]) {
  claim if Request.teaching(hands, pile_top) returns request and has_dealt(machine, request) {
    machine.phase is :playing(deal)
      and deal.hand_sizes.size == hands.size
      and pile_top.is_prefix_of(deal.dealt()[deal.hand_sizes.sum()..])
      and every seat, hand in hands { deal.hand(seat) == hand }
  }
}

spec fn is_dealing(machine: Machine, request: Request) -> Bool {
  machine.phase is :running(run) | :jammed(run, _) and run.request == request
}

spec fn has_dealt(machine: Machine, request: Request) -> Bool {
  machine.phase is :playing(deal)
    and request.named.is_prefix_of(deal.dealt())
    and deal.hand_sizes == request.hand_sizes
}

// A planned jam has to happen, and then to be cleared.
spec fn jam_steps_left(machine: Machine) -> Int {
  (if machine.has_planned_jam() { 2 } else { 0 })
    + if machine.phase is :jammed(_, _) { 1 } else { 0 }
}

spec fn moves_left(machine: Machine) -> Int {
  if machine.phase is :running(run) { run.feeds_left() } else { 0 }
}
