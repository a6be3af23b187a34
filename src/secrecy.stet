// Proves that no reply during play gives away a card that its caller doesn't hold. Nothing calls
// this code, and main.stet imports it so that it's proved.
import ./deal { PickupKey }
import ./machine { Machine }
import ./protocol { Command }
import ./refusal { Refusal }
import ./reply
import ./status

type Outcome = replied(Text) | refused(Refusal)

// **Secrecy.** Two games may differ in where every face-down card is, and in the keys that aren't
// `known`. Any command gets the same reply or the same refusal in both, unless it picks up cards
// that differ. Afterwards the games still look alike, unless a draw has laid out different red
// threes, so the same goes for each later command. Once they've ended, nothing is left of the
// difference.
pub fn replies_hide_the_cards(
  edit one: Machine,
  edit other: Machine,
  known: [PickupKey],
  command: Command,
) -> ProofOnly<Bool> fails nothing {
  proved require one.plays_like(other, known)
  proved require if command is :take_hand(_, key) | :draw(_, key) { known.has(key) }
  claim result
  claim if command is :end_play {
    identical(one, other)
  } else {
    one.plays_like(other, known) or lays_out_different_threes(old one, old other, command)
  }

  first = outcome_of(edit one, command)
  second = outcome_of(edit other, command)
  proof status.line_hides_the_cards(one, other)
  proof {
    if command is :draw(seat, key)
        and old one.phase is :playing(before)
        and old other.phase is :playing(was_alike)
        and one.phase is :playing(deal)
        and other.phase is :playing(alike) {
      prove before.may_draw(seat, key) == was_alike.may_draw(seat, key)
      if before.may_draw(seat, key)
          and (before.has_drawn(key) or before.threes_on_top() == was_alike.threes_on_top()) {
        deal.draws_look_alike(alike, before, was_alike, seat, key, known)
      }
    }
  }

  prove (first is :replied(_)) == (second is :replied(_))
  prove if first is :refused(_) { first == second }
  prove if command is :take_hand(_, _) { one.plays_like(other, known) }
  prove if command is not :take_hand(_, _) | :draw(_, _) | :end_play {
    one.plays_like(other, known)
  }

  proof_only(
    first == second
      or (first is :replied(_) and second is :replied(_) and own_cards_differ(one, other, command))
  )
}

fn outcome_of(edit machine: Machine, command: Command) -> Outcome {
  :replied(reply.carry_out(edit machine, command) catch refusal { return :refused(refusal) })
}

// Whether the command has picked up different cards in the two games.
spec fn own_cards_differ(one: Machine, other: Machine, command: Command) -> Bool {
  one.phase is :playing(deal) and other.phase is :playing(alike) and match command {
    :take_hand(seat, key) => deal.is_held_by(seat, key)
      and alike.is_held_by(seat, key)
      and deal.hand(seat) != alike.hand(seat)
    :draw(_, key) => deal.drawn_by(key) != alike.drawn_by(key)
    else => false
  }
}

// Whether the command is a new draw, and the rules have it put different cards face up.
spec fn lays_out_different_threes(one: Machine, other: Machine, command: Command) -> Bool {
  one.phase is :playing(deal)
    and other.phase is :playing(alike)
    and command is :draw(seat, key)
    and deal.may_draw(seat, key)
    and not deal.has_drawn(key)
    and deal.threes_on_top() != alike.threes_on_top()
}
