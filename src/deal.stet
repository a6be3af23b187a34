// The hands, the draw pile and any face-up cards, once they've been released.
//
// A caller picks up cards with a key that it makes up. The same key shows the same cards again, so
// a lost reply or a button that's pressed twice does no harm, and no other key ever shows them.
//
// The code comes first, and then the terms and proofs for its claims. Those for secrecy are in
// deal_secrecy.stet.
part deal_secrecy

import ./cards { Card }
import ./opening { LaidThree, Layout, red_threes }
import ./refusal { Refusal }
import ./request { Count }

// Only its size can be checked. README.md says how to make one that can't be guessed.
pub type PickupKey = Text where 8 <= it.size <= 64

// Seats are numbered from 0 here.
pub type Deal {
  pub readonly hand_sizes: List<Count>,
  pub readonly is_opened: Bool,
  order: List<Card>,  // as it was delivered, and what's left of the pile is the end of it
  layout: Layout,     // as it stands after any opening, with the threes that draws have laid out
  drawn: List<Card> = [],
  hand_keys: List<PickupKey?>,      // the key that took each hand
  draw_keys: List<PickupKey> = [],  // the key that made each draw
  draw_seats: List<Size?> = [],     // the seat that each draw first named, if any
}
  claim @hand_keys.size == @hand_sizes.size and @layout.hands.size == @hand_sizes.sum()
  claim @draw_seats.size == @draw_keys.size
  claim @layout.size() + @drawn.size <= @order.size

  // Only the last draw can go without a card, when the pile ends on red threes.
  claim @draw_keys.size == @drawn.size
    or (@draw_keys.size == @drawn.size + 1 and @is_opened and @pile().is_empty())

  // **Every card is in exactly one place.**
  claim is_permutation(@layout.cards() + @drawn + @pile(), @order)

  // **In an opened game, no hand and no draw has a red three.**
  claim if @is_opened {
    every card in @layout.hands + @drawn { not card.is_red_three() }
  }

  claim if @is_opened {
    opening.are_turned_from(@layout.upcards, @order[@layout.hands.size..])
      and opening.are_replaced(@layout.hands, @order[..@layout.hands.size])
      and opening.are_laid_out(@layout.threes, @hand_sizes.size)
  } else {
    (@layout.hands + @drawn).is_prefix_of(@order)
      and @layout.upcards.is_empty()
      and @layout.threes.is_empty()
  }

  claim every method { @follows(old self) }
  claim every method {
    if fails { identical(self, old self) }
  }

pub fn Deal.new(order: [Card], hand_sizes: [Count], is_opened: Bool = false) -> Deal {
  proved require hand_sizes.sum() <= order.size
  proved require if is_opened { opening.has_room(order, hand_sizes) }
  claim result.dealt() == order and result.hand_sizes == hand_sizes and result.is_untouched()
  claim result.is_opened == is_opened

  layout = if is_opened {
    opening.open(order, hand_sizes)
  } else {
    Layout.as_delivered(order, hand_sizes.sum())
  }

  Deal {
    hand_sizes: copy hand_sizes,
    is_opened,
    order: copy order,
    layout,
    hand_keys: List<PickupKey?>.filled(hand_sizes.size, none),
  }
}

// ## Picking up

pub fn Deal.take_hand(edit self, seat: Size, key: PickupKey) -> List<Card> {
  claim succeeds == (old self).may_take(seat, key)
  claim @promised_draws() == (old self).promised_draws()
  claim if succeeds {
    @is_after_taking(old self, seat, key) and result == @hand(seat)
  }

  if seat >= @hand_sizes.size { fail Refusal.no_such_seat }
  if @hand_keys[seat] is some(holder) and holder != key { fail Refusal.hand_taken }
  @hand_keys[seat] = key
  start = @hand_sizes[..seat].sum()
  copy @layout.hands[start..start + @hand_sizes[seat]]
}

// There's no card if the pile of an opened game ends on red threes.
pub fn Deal.draw(edit self, seat: Size?, key: PickupKey) -> Card? {
  claim succeeds == (old self).may_draw(seat, key)
  claim (fails Refusal.no_such_seat) == (seat is some(named) and named >= @hand_sizes.size)
  claim (fails Refusal.seat_needed) == (seat is none and @is_opened)
  claim (fails Refusal.key_in_use)
    == (not (fails Refusal.no_such_seat) and (old self).has_drawn_for_another(seat, key))
  claim if fails Refusal.pile_empty { (old self).promised_draws() == 0 }
  claim succeeds
    or (fails Refusal.no_such_seat)
    or (fails Refusal.seat_needed)
    or (fails Refusal.key_in_use)
    or (fails Refusal.pile_empty)
  claim if succeeds {
    @is_after_drawing(old self, seat, key) and @drawn_by(key) == result
  }

  if seat is some(named) and named >= @hand_sizes.size { fail Refusal.no_such_seat }
  if seat is none and @is_opened { fail Refusal.seat_needed }
  if @draw_keys.find(key) is some(depth) {
    if seat is some(named) and @draw_seats[depth] is some(owner) and owner != named {
      fail Refusal.key_in_use
    }

    return @drawn.get(depth)
  }

  if @pile_size() == 0 { fail Refusal.pile_empty }

  pile = @order[@order.size - @pile_size()..]
  @draw_keys.push(key)
  @draw_seats.push(seat)
  for depth, card in pile {
    invariant @drawn == old @drawn and (depth == 0 or @is_opened)
    invariant @layout.threes.size == old @layout.threes.size + depth
      and (old @layout.threes).is_prefix_of(@layout.threes)
    invariant opening.cards_of(@layout.threes)
      == opening.cards_of(old @layout.threes) + pile[..depth]
    invariant every at in 0..depth {
      pile[at].is_red_three()
        and @layout.threes[old @layout.threes.size + at].card == pile[at]
        and seat == @layout.threes[old @layout.threes.size + at].seat
    }

    if @is_opened and card.is_red_three() and seat is some(named) {
      @layout.threes.push(LaidThree { seat: named, card })
    } else {
      @drawn.push(card)
      prove pile == pile[..depth] + [card] + @pile() and pile == (old self).pile()
      return card
    }
  }

  prove @pile().is_empty() and pile == (old self).pile()
  prove opening.cards_of(@layout.threes) == opening.cards_of(old @layout.threes) + pile
  none
}

// ## What anyone may see

pub fn Deal.pile_size(self) -> Size { @order.size - @layout.size() - @drawn.size }

// Red threes at the bottom of an opened pile take a draw of their own. Counting it would give away
// the bottom card, so it's left out until they're all that remains, which anyone can work out.
pub fn Deal.draws_left(self) -> Size {
  claim result == @promised_draws()

  if not @is_opened or @pile_size() == 0 { return @pile_size() }
  max(@order.last_items(@pile_size()).count(card => not card.is_red_three()), 1)
}

// Whether each hand has been picked up.
pub fn Deal.taken(self) -> List<Bool> { @hand_keys.map(key => key is not none) }

// Only the face-up part of the layout leaves this module.
pub fn Deal.upcards(self) -> [Card] { @layout.upcards }

pub fn Deal.threes(self) -> [LaidThree] { @layout.threes }

// ## Specs: where the cards are

// All the cards, as they were delivered.
pub spec fn Deal.dealt(self) -> [Card] { @order }

// The cards that are still face down in the pile, from the top.
pub spec fn Deal.pile(self) -> [Card] { @order[@layout.size() + @drawn.size..] }

pub spec fn Deal.hand(self, seat: Int) -> [Card] {
  require 0 <= seat < @hand_sizes.size

  request.hand_in(@layout.hands, @hand_sizes, seat)
}

// ## Specs and proofs: picking up

// The cards don't change during play, and whatever has been picked up stays with its key.
pub spec fn Deal.follows(self, before: Deal) -> Bool {
  @order == before.order
    and @hand_sizes == before.hand_sizes
    and @is_opened == before.is_opened
    and @layout.hands == before.layout.hands
    and @layout.upcards == before.layout.upcards
    and before.layout.threes.is_prefix_of(@layout.threes)
    and before.drawn.is_prefix_of(@drawn)
    and @hand_keys.size == before.hand_keys.size
    and before.draw_keys.is_prefix_of(@draw_keys)
    and before.draw_seats.is_prefix_of(@draw_seats)
    and every seat, key in before.hand_keys { key is none or @hand_keys[seat] == key }
}

pub spec fn Deal.is_held_by(self, seat: Int, key: PickupKey) -> Bool {
  0 <= seat < @hand_keys.size and @hand_keys[seat] == key
}

// The nth key to draw holds the nth card that was drawn.
pub spec fn Deal.drawn_by(self, key: PickupKey) -> Card? {
  depth = @draw_keys.find(key) else return none
  @drawn.get(depth)
}

pub spec fn Deal.has_drawn(self, key: PickupKey) -> Bool { @draw_keys.has(key) }

// The seat that a key has drawn for. There's none if its first draw didn't name one.
pub spec fn Deal.seat_of(self, key: PickupKey) -> Size? {
  depth = @draw_keys.find(key) else return none
  @draw_seats[depth]
}

pub spec fn Deal.has_drawn_for_another(self, seat: Size?, key: PickupKey) -> Bool {
  seat is some(named) and @seat_of(key) is some(owner) and owner != named
}

pub spec fn Deal.is_untouched(self) -> Bool {
  @draw_keys.is_empty() and every holder in @hand_keys { holder is none }
}

// A hand goes to the first key that asks for it, and to no other.
pub spec fn Deal.may_take(self, seat: Int, key: PickupKey) -> Bool {
  0 <= seat < @hand_keys.size and (@hand_keys[seat] is none or @hand_keys[seat] == key)
}

// The key holds that hand, and nothing else has been picked up since `before`.
pub spec fn Deal.is_after_taking(self, before: Deal, seat: Int, key: PickupKey) -> Bool {
  @follows(before)
    and @is_held_by(seat, key)
    and @draw_keys == before.draw_keys
    and @draw_seats == before.draw_seats
    and @drawn == before.drawn
    and @layout.threes == before.layout.threes
    and every other, holder in before.hand_keys { other == seat or @hand_keys[other] == holder }
}

pub spec fn Deal.may_draw(self, seat: Size?, key: PickupKey) -> Bool {
  (if seat is some(named) { named < @hand_sizes.size } else { not @is_opened })
    and (@draw_keys.has(key) or not @pile().is_empty())
    and not @has_drawn_for_another(seat, key)
}

// The cards that the next draw has to lay out.
pub spec fn Deal.threes_on_top(self) -> [Card] {
  if not @is_opened { return [] }
  @pile()[..@pile().find_where(card => not card.is_red_three()) else @pile().size]
}

// A new key has laid out any threes for its seat, and taken the card under them. Nothing else has
// moved, and a key that had drawn before has moved nothing.
pub spec fn Deal.is_after_drawing(self, before: Deal, seat: Size?, key: PickupKey) -> Bool {
  laid = before.threes_on_top()
  @follows(before)
    and @hand_keys == before.hand_keys
    and if before.draw_keys.has(key) {
      self == before
    } else {
      @draw_keys == before.draw_keys + [key]
        and @draw_seats == before.draw_seats + [seat]
        and @layout.threes.size == before.layout.threes.size + laid.size
        and (every at, three in @layout.threes[before.layout.threes.size..] {
          three.card == laid[at] and seat == three.seat
        })
        and @drawn == before.drawn + before.pile()[laid.size..].first_items(1)
    }
}

// **A card that was drawn for one seat is never given to a draw that names another,** whatever its
// key, and however much later it comes. A deck has duplicates, so a card is known here by its place
// among the draws. The seat that drew it can always see it again.
pub proof fn Deal.card_stays_with_its_seat(
  self,
  before: Deal,
  seat: Size,
  key: PickupKey,
  later: Deal,
) {
  require not before.has_drawn(key) and before.may_draw(seat, key)
  require @is_after_drawing(before, seat, key) and later.follows(self)
  claim every asker: Size, asking_key: PickupKey {
    if later.draw_keys.find(asking_key) == before.draw_keys.size {
      later.may_draw(asker, asking_key) == (asker == seat)
    }
  }

  claim later.draw_keys.find(key) == before.draw_keys.size
}

// ## Specs and proofs: LEFT

// The number that LEFT gives: a draw for each card that can be given, or else one to lay out the
// last red threes.
pub spec fn Deal.promised_draws(self) -> Int {
  if not @is_opened { return @pile().size }
  if @has_only_threes_left() { 1 } else { @pile().size - red_threes(@pile()) }
}

spec fn Deal.has_only_threes_left(self) -> Bool {
  @is_opened and not @pile().is_empty() and every card in @pile() { card.is_red_three() }
}

// **Every promised draw can be made.** The number is 0 just when the pile is empty, and a new draw
// takes one off it, unless that draw leaves only red threes.
pub proof fn Deal.draws_count_down(self, before: Deal, seat: Size?, key: PickupKey) {
  claim (before.promised_draws() == 0) == before.pile().is_empty()
  claim if before.may_draw(seat, key) and @is_after_drawing(before, seat, key) {
    used = if before.has_drawn(key) or @has_only_threes_left() { 0 } else { 1 }
    @promised_draws() == before.promised_draws() - used
  }
}
