// Proves that no reply during play gives away a card that its caller doesn't hold. Nothing calls
// this code, and main.stet imports it so that it's proved.
//
// The proof gives one command to two games that differ only in what's secret. If its caller can't
// tell the games apart, it has learned no secret. These are the parts:
// 1. `Machine.plays_like` says which games those are. It asks that their deals look the same to an
//    onlooker (`Deal.looks_like`) and to the caller's own keys (`Deal.agrees_on`).
// 2. `reply.carry_out` claims that a reply is either the caller's own cards or a public line.
// 3. `public_lines_hide_the_cards` shows that each public line is the same in both games.
// 4. `Deal.takes_look_alike` and `Deal.draws_look_alike` show that picking up keeps them alike.
// 5. `replies_hide_the_cards` puts those together, for any command.
// The terms and lemmas about a Deal are in deal_secrecy.stet, since they read its private fields.
import ./deal { Deal, PickupKey }
import ./machine { Machine }
import ./protocol { Command }
import ./refusal { Refusal }
import ./reply
import ./status

type Outcome = replied(Text) | refused(Refusal)

// **Secrecy.** Two games may differ in where every face-down card is, and in the keys that aren't
// `known`. Any command gets the same reply or the same refusal in both, unless it picks up cards
// that differ. Afterwards the games still look alike, unless a draw has laid out different red
// threes, so the same goes for each later command. Once they've ended, nothing is left of the
// difference.
pub fn replies_hide_the_cards(
  edit one: Machine,
  edit other: Machine,
  known: [PickupKey],
  command: Command,
) -> ProofOnly<Bool> fails nothing {
  proved require one.plays_like(other, known)
  proved require if command is :take_hand(_, key) | :draw(_, key) { known.has(key) }
  claim result
  claim if command is :end_play {
    identical(one, other)
  } else {
    one.plays_like(other, known) or lays_out_different_threes(old one, old other, command)
  }

  first = outcome_of(edit one, command)
  second = outcome_of(edit other, command)

  // Whether a command is refused, and why, depends only on what the two games share.
  prove (first is :replied(_)) == (second is :replied(_))
  prove if first is :refused(_) { first == second }

  // Short of END, only a TAKE or a DRAW changes a deal, and each changes both in the same way.
  proof {
    before = deal_in(old one)
    other_before = deal_in(old other)
    if first is :replied(_) and not lays_out_different_threes(old one, old other, command) {
      match command {
        :take_hand(seat, key) =>
          deal_in(one).takes_look_alike(deal_in(other), before, other_before, seat, key, known)
        :draw(seat, key) =>
          deal_in(one).draws_look_alike(deal_in(other), before, other_before, seat, key, known)
        else => {}
      }
    }
  }

  // Any reply but the caller's own cards is a public line.
  proof {
    if one.plays_like(other, known) { public_lines_hide_the_cards(one, other) }
  }

  proof_only(
    first == second
      or (first is :replied(_) and second is :replied(_) and own_cards_differ(one, other, command))
  )
}

// During play, the status and the lines for TABLE and LEFT are the same wherever the face-down
// cards are, and whichever keys picked them up.
pub proof fn public_lines_hide_the_cards(one: Machine, other: Machine) {
  require one.phase is :playing(_) and other.phase is :playing(_)
  require deal_in(one).looks_like(deal_in(other))
  claim status.line(one) == status.line(other)
  claim status.table_line(one) == status.table_line(other)
  claim if one.deck == other.deck { status.left_line(one) == status.left_line(other) }

  // Only LEFT looks at the face-down cards, to count the red threes among them.
  if one.deck == other.deck { deal_in(one).promises_alike(deal_in(other)) }
}

spec fn deal_in(machine: Machine) -> Deal {
  require machine.phase is :playing(_)

  :playing(deal) = machine.phase else never
  deal
}

fn outcome_of(edit machine: Machine, command: Command) -> Outcome {
  :replied(reply.carry_out(edit machine, command) catch refusal { return :refused(refusal) })
}

// Whether the command has picked up different cards in the two games.
spec fn own_cards_differ(one: Machine, other: Machine, command: Command) -> Bool {
  one.phase is :playing(deal) and other.phase is :playing(alike) and match command {
    :take_hand(seat, key) => deal.is_held_by(seat, key)
      and alike.is_held_by(seat, key)
      and deal.hand(seat) != alike.hand(seat)
    :draw(_, key) => deal.drawn_by(key) != alike.drawn_by(key)
    else => false
  }
}

// Whether the command is a new draw, and the rules have it put different cards face up.
spec fn lays_out_different_threes(one: Machine, other: Machine, command: Command) -> Bool {
  one.phase is :playing(deal)
    and other.phase is :playing(alike)
    and command is :draw(seat, key)
    and deal.may_draw(seat, key)
    and not deal.has_drawn(key)
    and deal.threes_on_top() != alike.threes_on_top()
}
