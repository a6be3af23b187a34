// Carries out a command, and words what follows `OK` in its reply. Nothing here waits.
import ./cards { Card }
import ./machine { Machine }
import ./protocol { Command }
import ./status

pub fn carry_out(edit machine: Machine, command: Command) -> Text {
  claim never panics

  // Only END ends a game.
  claim if old machine.phase is :playing(before) and command is not :end_play {
    machine.phase is :playing(deal) and deal.follows(before)
  }

  // Only these commands change which cards the machine has.
  claim command is :load(_) | :remove(_) | :unload | :clear_jam_and_lose_card
    or is_permutation(machine.held(), (old machine).held())

  claim if fails { identical(machine, old machine) }

  // A reply has the cards that the command's own key holds, or else just the status.
  claim if succeeds {
    match command {
      :take_hand(seat, key) => machine.phase is :playing(deal)
        and deal.is_held_by(seat, key)
        and result == cards_line(deal.hand(seat))
      :draw(key) => machine.phase is :playing(deal)
        and deal.drawn_by(key) is some(card)
        and result == cards_line([card])
      else => result == status.line(machine)
    }
  }

  match command {
    :status | :wait => {}
    :declare(deck) => machine.declare(deck)
    :load(stack) => machine.load(stack)
    :remove(unwanted) => machine.remove(unwanted)
    :unload => machine.unload()
    :deal(request) => machine.start(request)
    :stop => machine.stop()
    :plan_jam(jam) => machine.plan_jam(jam)
    :clear_jam => machine.clear_jam()
    :clear_jam_and_lose_card => machine.clear_jam_and_lose_card()
    :take_hand(seat, key) => return cards_line(machine.take_hand(seat, key))
    :draw(key) => return cards_line([machine.draw(key)])
    :end_play => machine.end_play()
  }

  status.line(machine)
}

fn cards_line(list: [Card]) -> Text { "cards {list.map(card => card.code()).join(" ")}" }
