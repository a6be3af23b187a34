// Proves that a complete deck gets dealt, by driving the machine as the motor and a helper would.
// Nothing calls this code, and main.stet imports it so that it's proved.
import ./cards { Card }
import ./machine { Machine }
import ./opening
import ./request { Hand, Request }

// **Completion.** From any point in a deal of exactly the deck, with any jam planned, play begins
// within `steps_needed`, with all that was asked for. All it takes is that a hard jam is cleared.
pub fn complete_deck_is_dealt(
  edit machine: Machine,
  request: Request,
  steps: Size,
) -> ProofOnly<Bool> fails nothing {
  proved require is_dealing(machine, request) and is_permutation(machine.held(), machine.deck)
  proved require steps >= steps_needed(machine)
  claim result

  for done in 0..steps {
    invariant is_permutation(machine.held(), machine.deck)
    invariant has_dealt(machine, request)
      or (is_dealing(machine, request) and steps_needed(machine) <= steps - done)

    if machine.phase is :jammed(_, _) {
      machine.clear_jam() catch _ { return proof_only(false) }
    } else {
      machine.tick()
    }
  }

  proof_only(has_dealt(machine, request))
}

// After a teaching deal, each seat has the hand that was written for it, and the pile begins as
// asked.
pub proof fn taught_cards_are_in_place(machine: Machine, hands: [Hand], pile_top: [Card]) {
  claim if Request.teaching(hands, pile_top) returns request and has_dealt(machine, request) {
    machine.phase is :playing(deal)
      and deal.hand_sizes.size == hands.size
      and pile_top.is_prefix_of(deal.dealt()[deal.hand_sizes.sum()..])
      and every seat, hand in hands { deal.hand(seat) == hand }
  }
}

// The same cards are delivered if the deal is opened, and only the hands' red threes are replaced.
pub proof fn taught_cards_are_opened(machine: Machine, hands: [Hand], pile_top: [Card]) {
  claim if Request.teaching(hands, pile_top) returns request
      and has_dealt(machine, Request { ..request, is_opened: true }) {
    machine.phase is :playing(deal)
      and deal.hand_sizes.size == hands.size
      and pile_top.is_prefix_of(deal.dealt()[deal.hand_sizes.sum()..])
      and every seat, hand in hands { opening.are_replaced(deal.hand(seat), hand) }
  }
}

spec fn is_dealing(machine: Machine, request: Request) -> Bool {
  machine.phase is :running(run) | :jammed(run, _) and run.request == request
}

spec fn has_dealt(machine: Machine, request: Request) -> Bool {
  machine.phase is :playing(deal)
    and request.named.is_prefix_of(deal.dealt())
    and deal.hand_sizes == request.hand_sizes
    and deal.is_opened == request.is_opened
}

// At worst, a jam costs one step to clear it, and then a whole deal.
spec fn steps_needed(machine: Machine) -> Int {
  restart = 1 + machine.moves_per_deal()
  without_jam = if machine.phase is :running(run) { run.feeds_left() } else { restart }
  without_jam + if machine.has_planned_jam() { restart } else { 0 }
}
