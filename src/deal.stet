// The hands, the draw pile and any face-up cards, once they've been released.
//
// A caller picks up cards with a key that it makes up. The same key shows the same cards again, so
// a lost reply or a button that's pressed twice does no harm, and no other key ever shows them.
//
// The code comes first, and then the terms and proofs for its claims. Those for secrecy are in
// deal_secrecy.stet.
part deal_secrecy

import ./cards { Card }
import ./opening { LaidThree, Layout, red_threes }
import ./refusal { Refusal }
import ./request { Count }

// Only its size can be checked. README.md says how to make one that can't be guessed.
pub type PickupKey = Text where 8 <= it.size <= 64

// A draw is kept, so that its key can repeat it.
data Draw {
  key: PickupKey,
  seat: Size?,  // the one that it first named, if any
  card: Card?,  // none if the pile had only red threes to lay out
}

// Seats are numbered from 0 here.
pub type Deal {
  pub readonly hand_sizes: List<Count>,
  pub readonly is_opened: Bool,
  order: List<Card>,            // as it was delivered, and what's left of the pile is the end of it
  layout: Layout,               // after any opening, and with the threes that draws have laid out
  hand_keys: List<PickupKey?>,  // the key that took each hand
  draws: List<Draw> = [],       // in the order that they were made
}
  claim @hand_keys.size == @hand_sizes.size and @layout.hands.size == @hand_sizes.sum()
  claim @layout.size() + @drawn().size <= @order.size

  // Only the last draw can go without a card, when the pile ends on red threes.
  claim if @draws.last() is some(last) and last.card is none {
    @drawn().size == @draws.size - 1 and @is_opened and @pile().is_empty()
  } else {
    @drawn().size == @draws.size
  }

  // **Every card is in exactly one place.**
  claim is_permutation(@layout.cards() + @drawn() + @pile(), @order)

  // **In an opened game, no hand and no draw has a red three.**
  claim if @is_opened {
    every card in @layout.hands + @drawn() { not card.is_red_three() }
  }

  claim if @is_opened {
    opening.are_turned_from(@layout.upcards, @order[@layout.hands.size..])
      and opening.are_replaced(@layout.hands, @order[..@layout.hands.size])
      and opening.are_laid_out(@layout.threes, @hand_sizes.size)
  } else {
    (@layout.hands + @drawn()).is_prefix_of(@order)
      and @layout.upcards.is_empty()
      and @layout.threes.is_empty()
  }

  claim every method { @follows(old self) }
  claim every method {
    if fails { identical(self, old self) }
  }

pub fn Deal.new(order: [Card], hand_sizes: [Count], is_opened: Bool = false) -> Deal {
  proved require hand_sizes.sum() <= order.size
  proved require if is_opened { opening.has_room(order, hand_sizes) }
  claim result.dealt() == order and result.hand_sizes == hand_sizes and result.is_untouched()
  claim result.is_opened == is_opened

  layout = if is_opened {
    opening.open(order, hand_sizes)
  } else {
    Layout.as_delivered(order, hand_sizes.sum())
  }

  Deal {
    hand_sizes: copy hand_sizes,
    is_opened,
    order: copy order,
    layout,
    hand_keys: List<PickupKey?>.filled(hand_sizes.size, none),
  }
}

// ## Picking up

pub fn Deal.take_hand(edit self, seat: Size, key: PickupKey) -> List<Card> {
  claim succeeds == (old self).may_take(seat, key)
  claim @promised_draws() == (old self).promised_draws()
  claim if succeeds {
    @is_after_taking(old self, seat, key) and result == @hand(seat)
  }

  if seat >= @hand_sizes.size { fail Refusal.no_such_seat }
  if @hand_keys[seat] is some(holder) and holder != key { fail Refusal.hand_taken }
  @hand_keys[seat] = key
  start = @hand_sizes[..seat].sum()
  copy @layout.hands[start..start + @hand_sizes[seat]]
}

// There's no card if the pile of an opened game ends on red threes.
pub fn Deal.draw(edit self, seat: Size?, key: PickupKey) -> Card? {
  claim succeeds == (old self).may_draw(seat, key)
  claim (fails Refusal.no_such_seat) == (seat is some(named) and named >= @hand_sizes.size)
  claim (fails Refusal.seat_needed) == (seat is none and @is_opened)
  claim (fails Refusal.key_in_use)
    == (not (fails Refusal.no_such_seat) and (old self).has_drawn_for_another(seat, key))
  claim if fails Refusal.pile_empty { (old self).promised_draws() == 0 }
  claim succeeds
    or (fails Refusal.no_such_seat)
    or (fails Refusal.seat_needed)
    or (fails Refusal.key_in_use)
    or (fails Refusal.pile_empty)
  claim if succeeds {
    @is_after_drawing(old self, seat, key) and @drawn_by(key) == result
  }

  @check_drawing_seat(seat)
  if @draws.find_where(draw => draw.key == key) is some(at) { return @draws[at].repeat_for(seat) }
  if @pile_size() == 0 { fail Refusal.pile_empty }

  if @is_opened and seat is some(named) { @lay_out_threes(named) }
  @draw_top_card(seat, key)
}

fn Deal.check_drawing_seat(self, seat: Size?) {
  if seat is some(named) and named >= @hand_sizes.size { fail Refusal.no_such_seat }
  if seat is none and @is_opened { fail Refusal.seat_needed }
}

// Shows the card again, unless it was drawn for another seat.
fn Draw.repeat_for(self, seat: Size?) -> Card? {
  if seat is some(named) and @seat is some(owner) and owner != named { fail Refusal.key_in_use }
  @card
}

// Lays out any red threes that are on top of the pile.
fn Deal.lay_out_threes(edit self, seat: Size) {
  proved require @is_opened and seat < @hand_sizes.size

  pile = @order.last_items(@pile_size())
  threes = pile[..pile.find_where(card => not card.is_red_three()) else pile.size]
  for at, card in threes {
    invariant @layout.threes
      == old @layout.threes + threes[..at].map(each => LaidThree { seat, card: each })

    @layout.threes.push(LaidThree { seat, card })
  }

  // The layout has gained just the cards that the pile has lost.
  prove opening.cards_of(@layout.threes) == opening.cards_of(old @layout.threes) + threes
  prove (old self).pile() == threes + @pile()
}

fn Deal.draw_top_card(edit self, seat: Size?, key: PickupKey) -> Card? {
  proved require @drawn().size == @draws.size and @threes_on_top().is_empty()
  proved require @is_opened or not @pile().is_empty()

  card = @order.last_items(@pile_size()).first()
  @draws.push(Draw { key, seat, card })
  card
}

// ## What anyone may see

pub fn Deal.pile_size(self) -> Size {
  claim result == @pile().size

  if @draws.last() is some(last) and last.card is none { return 0 }
  @order.size - @layout.size() - @draws.size
}

// Red threes at the bottom of an opened pile take a draw of their own. Counting it would give away
// the bottom card, so it's left out until they're all that remains, which anyone can work out.
pub fn Deal.draws_left(self) -> Size {
  claim result == @promised_draws()

  if not @is_opened or @pile_size() == 0 { return @pile_size() }
  max(@order.last_items(@pile_size()).count(card => not card.is_red_three()), 1)
}

// Whether each hand has been picked up.
pub fn Deal.taken(self) -> List<Bool> { @hand_keys.map(key => key is not none) }

// Only the face-up part of the layout leaves this module.
pub fn Deal.upcards(self) -> [Card] { @layout.upcards }

pub fn Deal.threes(self) -> [LaidThree] { @layout.threes }

// ## Specs: where the cards are

// All the cards, as they were delivered.
pub spec fn Deal.dealt(self) -> [Card] { @order }

// The cards that the draws have given, in order.
spec fn Deal.drawn(self) -> [Card] { @draws.filter_map(draw => draw.card) }

// The cards that are still face down in the pile, from the top.
pub spec fn Deal.pile(self) -> [Card] { @order[@layout.size() + @drawn().size..] }

pub spec fn Deal.hand(self, seat: Int) -> [Card] {
  require 0 <= seat < @hand_sizes.size

  request.hand_in(@layout.hands, @hand_sizes, seat)
}

// ## Specs and proofs: picking up

// The cards don't change during play, and whatever has been picked up stays with its key.
pub spec fn Deal.follows(self, before: Deal) -> Bool {
  @order == before.order
    and @hand_sizes == before.hand_sizes
    and @is_opened == before.is_opened
    and @layout.hands == before.layout.hands
    and @layout.upcards == before.layout.upcards
    and before.layout.threes.is_prefix_of(@layout.threes)
    and before.draws.is_prefix_of(@draws)
    and @hand_keys.size == before.hand_keys.size
    and every seat, key in before.hand_keys { key is none or @hand_keys[seat] == key }
}

pub spec fn Deal.is_held_by(self, seat: Int, key: PickupKey) -> Bool {
  0 <= seat < @hand_keys.size and @hand_keys[seat] == key
}

// A key's place among the draws, if it has made one.
spec fn Deal.find_draw(self, key: PickupKey) -> Int? { @draws.find_where(draw => draw.key == key) }

pub spec fn Deal.has_drawn(self, key: PickupKey) -> Bool { @find_draw(key) is not none }

pub spec fn Deal.drawn_by(self, key: PickupKey) -> Card? { @draws[try @find_draw(key)].card }

// The seat that a key has drawn for. There's none if its first draw didn't name one.
pub spec fn Deal.seat_of(self, key: PickupKey) -> Size? { @draws[try @find_draw(key)].seat }

pub spec fn Deal.has_drawn_for_another(self, seat: Size?, key: PickupKey) -> Bool {
  seat is some(named) and @seat_of(key) is some(owner) and owner != named
}

pub spec fn Deal.is_untouched(self) -> Bool {
  @draws.is_empty() and every holder in @hand_keys { holder is none }
}

// A hand goes to the first key that asks for it, and to no other.
pub spec fn Deal.may_take(self, seat: Int, key: PickupKey) -> Bool {
  0 <= seat < @hand_keys.size and (@hand_keys[seat] is none or @hand_keys[seat] == key)
}

// The key holds that hand, and nothing else has been picked up since `before`.
pub spec fn Deal.is_after_taking(self, before: Deal, seat: Int, key: PickupKey) -> Bool {
  @follows(before)
    and @is_held_by(seat, key)
    and @draws == before.draws
    and @layout.threes == before.layout.threes
    and every other, holder in before.hand_keys { other == seat or @hand_keys[other] == holder }
}

pub spec fn Deal.may_draw(self, seat: Size?, key: PickupKey) -> Bool {
  (if seat is some(named) { named < @hand_sizes.size } else { not @is_opened })
    and (@has_drawn(key) or not @pile().is_empty())
    and not @has_drawn_for_another(seat, key)
}

// The cards that the next draw has to lay out.
pub spec fn Deal.threes_on_top(self) -> [Card] {
  if not @is_opened { return [] }
  @pile()[..@pile().find_where(card => not card.is_red_three()) else @pile().size]
}

// A new key has laid out any threes for its seat, and taken the card under them. Nothing else has
// moved, and a key that had drawn before has moved nothing.
pub spec fn Deal.is_after_drawing(self, before: Deal, seat: Size?, key: PickupKey) -> Bool {
  laid = before.threes_on_top()
  @follows(before)
    and @hand_keys == before.hand_keys
    and if before.has_drawn(key) {
      self == before
    } else {
      @draws == before.draws + [Draw { key, seat, card: before.pile().get(laid.size) }]
        and @layout.threes.size == before.layout.threes.size + laid.size
        and (every at, three in @layout.threes[before.layout.threes.size..] {
          three.card == laid[at] and seat == three.seat
        })
    }
}

// **A card that was drawn for one seat is never given to a draw that names another,** whatever its
// key, and however much later it comes. A deck has duplicates, so a card is known here by its place
// among the draws. The seat that drew it can always see it again.
pub proof fn Deal.card_stays_with_its_seat(
  self,
  before: Deal,
  seat: Size,
  key: PickupKey,
  later: Deal,
) {
  require not before.has_drawn(key) and before.may_draw(seat, key)
  require @is_after_drawing(before, seat, key) and later.follows(self)
  claim every asker: Size, asking_key: PickupKey {
    if later.find_draw(asking_key) == before.draws.size {
      later.may_draw(asker, asking_key) == (asker == seat)
    }
  }

  claim later.find_draw(key) == before.draws.size
}

// ## Specs and proofs: LEFT

// The number that LEFT gives: a draw for each card that can be given, or else one to lay out the
// last red threes.
pub spec fn Deal.promised_draws(self) -> Int {
  if not @is_opened { return @pile().size }
  if @has_only_threes_left() { 1 } else { @pile().size - red_threes(@pile()) }
}

spec fn Deal.has_only_threes_left(self) -> Bool {
  @is_opened and not @pile().is_empty() and every card in @pile() { card.is_red_three() }
}

// **Every promised draw can be made.** The number is 0 just when the pile is empty, and a new draw
// takes one off it, unless that draw leaves only red threes.
pub proof fn Deal.draws_count_down(self, before: Deal, seat: Size?, key: PickupKey) {
  claim (before.promised_draws() == 0) == before.pile().is_empty()
  claim if before.may_draw(seat, key) and @is_after_drawing(before, seat, key) {
    used = if before.has_drawn(key) or @has_only_threes_left() { 0 } else { 1 }
    @promised_draws() == before.promised_draws() - used
  }

  // A new draw takes the threes on top from the pile, and any card that's under them.
  if before.may_draw(seat, key)
      and @is_after_drawing(before, seat, key)
      and not before.has_drawn(key) {
    laid = before.threes_on_top()
    given = before.pile()[laid.size..].first_items(1)
    prove @drawn().size == before.drawn().size + given.size
    prove before.pile() == laid + given + @pile()
    prove red_threes(laid) == laid.size
  }
}
