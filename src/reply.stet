// Carries out a command, and words what follows `OK` in its reply. Nothing here waits.
import ./cards { Card, max_cards }
import ./machine { Machine }
import ./protocol { Command }
import ./request { Request }
import ./status

pub fn carry_out(edit machine: Machine, command: Command) -> Text {
  claim never panics

  claim succeeds == is_allowed(old machine, command)

  // Only END ends a game, and nothing is picked up but what a TAKE or a DRAW asks for.
  claim if succeeds and old machine.phase is :playing(before) {
    match command {
      :take_hand(seat, key) =>
        machine.phase is :playing(deal) and deal.is_after_taking(before, seat, key)
      :draw(seat, key) =>
        machine.phase is :playing(deal) and deal.is_after_drawing(before, seat, key)
      :end_play => machine.phase is :idle(_)
      else => machine.phase == old machine.phase
    }
  }

  claim if succeeds { has_right_cards(machine, old machine, command) }
  claim machine.deck == if succeeds and command is :declare(deck) { deck } else { old machine.deck }

  // A deal begins with the request that was sent, and begins again with the same one. Only STOP
  // gives it up.
  claim if succeeds and old machine.phase is not :playing(_) {
    match command {
      :deal(request) => is_starting(machine, request)
      :clear_jam | :clear_jam_and_lose_card =>
        old machine.phase is :jammed(run, _) and is_starting(machine, run.request)
      :declare(_) | :load(_) | :remove(_) | :unload | :stop => machine.phase is :idle(_)
      else => machine.phase == old machine.phase
    }
  }

  // Only JAM plans a jam.
  claim if machine.has_planned_jam() { (old machine).has_planned_jam() or command is :plan_jam(_) }

  claim if fails { identical(machine, old machine) }

  // A reply has the cards that the command's own key holds, or else a line that anyone may see.
  claim if succeeds {
    match command {
      :take_hand(seat, key) => machine.phase is :playing(deal)
        and deal.is_held_by(seat, key)
        and result == cards_line(deal.hand(seat))
      :draw(_, key) => machine.phase is :playing(deal) and result == drawn_line(deal.drawn_by(key))
      :show_table => result == status.table_line(machine)
      :show_draws_left => result == status.left_line(machine)
      else => result == status.line(machine)
    }
  }

  match command {
    // The server never gets here, since talk.stet answers these two without changing the machine.
    // This arm gives the same status line, so that the proofs about replies cover every command.
    :status | :wait => {}
    :declare(deck) => machine.declare(deck)
    :load(stack) => machine.load(stack)
    :remove(unwanted) => machine.remove(unwanted)
    :unload => machine.unload()
    :deal(request) => machine.start(request)
    :stop => machine.stop()
    :plan_jam(jam) => machine.plan_jam(jam)
    :clear_jam => machine.clear_jam()
    :clear_jam_and_lose_card => machine.clear_jam_and_lose_card()
    :take_hand(seat, key) => return cards_line(machine.take_hand(seat, key))
    :draw(seat, key) => return drawn_line(machine.draw(seat, key))
    :show_table => return status.table_line(machine)
    :show_draws_left => return status.left_line(machine)
    :end_play => machine.end_play()
  }

  status.line(machine)
}

// When each command has to be accepted. At any other time, it has to be refused.
spec fn is_allowed(machine: Machine, command: Command) -> Bool {
  match command {
    :status | :wait | :plan_jam(_) => true
    :declare(_) | :unload => machine.is_between_deals()
    :load(stack) => machine.is_between_deals() and machine.held().size + stack.size <= max_cards
    :remove(unwanted) => machine.is_between_deals()
      and every card: Card { unwanted.count_of(card) <= machine.held().count_of(card) }
    :deal(request) => machine.is_between_deals() and request.fits(machine.deck)
    :stop => machine.phase is :running(_)
    :clear_jam | :clear_jam_and_lose_card => machine.phase is :jammed(_, _)
    :take_hand(seat, key) => machine.phase is :playing(deal) and deal.may_take(seat, key)
    :draw(seat, key) => machine.phase is :playing(deal) and deal.may_draw(seat, key)
    :show_table | :show_draws_left | :end_play => machine.phase is :playing(_)
  }
}

// Whether the machine has gained or lost just the cards that the command says.
spec fn has_right_cards(after: Machine, before: Machine, command: Command) -> Bool {
  match command {
    :load(stack) => after.held() == before.held() + stack
    :remove(unwanted) => is_permutation(after.held() + unwanted, before.held())
    :unload => after.held().is_empty()
    :clear_jam_and_lose_card =>
      before.phase is :jammed(_, stuck) and is_permutation(after.held() + [stuck], before.held())
    else => is_permutation(after.held(), before.held())
  }
}

// Whether the machine is reading for this request. With the right cards, a whole deal lies ahead.
spec fn is_starting(machine: Machine, request: Request) -> Bool {
  machine.phase is :running(run)
    and run.request == request
    and run.is_reading()
    and if is_permutation(machine.held(), machine.deck) {
      machine.will_deal_in(machine.moves_per_deal())
    }
}

fn cards_line(list: [Card]) -> Text { "cards {list.map(card => card.code()).join(" ")}" }

fn drawn_line(drawn: Card?) -> Text {
  if drawn is some(card) { cards_line([card]) } else { "cards -" }
}
