// The hands and the draw pile, once they've been released.
//
// A caller picks up cards with a key that it makes up. The same key shows the same cards again, so
// a lost reply or a button that's pressed twice does no harm, and no other key ever shows them.
import ./cards { Card }
import ./refusal { Refusal }
import ./request { Count }

// It's long enough that two remotes won't choose the same one by counting from 1.
pub type PickupKey = Text where 8 <= it.size <= 64

// Seats are numbered from 0 here.
pub type Deal {
  pub readonly hand_sizes: List<Count>,
  order: List<Card>,
  hand_keys: List<PickupKey?>,      // the key that took each hand
  draw_keys: List<PickupKey> = [],  // the key that drew each card, from the top of the pile down
}
  claim @hand_keys.size == @hand_sizes.size
  claim @hand_sizes.sum() + @draw_keys.size <= @order.size

  claim every method { @follows(old self) }
  claim every method {
    if fails { identical(self, old self) }
  }

// The cards don't change during play, and whatever has been picked up stays with its key.
pub spec fn Deal.follows(self, before: Deal) -> Bool {
  @order == before.order
    and @hand_sizes == before.hand_sizes
    and @hand_keys.size == before.hand_keys.size
    and before.draw_keys.is_prefix_of(@draw_keys)
    and every seat, key in before.hand_keys { key is none or @hand_keys[seat] == key }
}

pub spec fn Deal.is_held_by(self, seat: Int, key: PickupKey) -> Bool {
  0 <= seat < @hand_keys.size and @hand_keys[seat] == key
}

// The nth key to draw gets the nth card of the pile.
pub spec fn Deal.drawn_by(self, key: PickupKey) -> Card? {
  depth = @draw_keys.find(key) else return none
  @order.get(@hand_sizes.sum() + depth)
}

pub spec fn Deal.is_untouched(self) -> Bool {
  @draw_keys.is_empty() and every holder in @hand_keys { holder is none }
}

// A hand goes to the first key that asks for it, and to no other.
pub spec fn Deal.may_take(self, seat: Int, key: PickupKey) -> Bool {
  0 <= seat < @hand_keys.size and (@hand_keys[seat] is none or @hand_keys[seat] == key)
}

// The key holds that hand, and nothing else has been picked up since `before`.
pub spec fn Deal.is_after_taking(self, before: Deal, seat: Int, key: PickupKey) -> Bool {
  @follows(before)
    and @is_held_by(seat, key)
    and @draw_keys == before.draw_keys
    and every other, holder in before.hand_keys { other == seat or @hand_keys[other] == holder }
}

pub spec fn Deal.may_draw(self, seat: Size?, key: PickupKey) -> Bool {
  (if seat is some(named) { named < @hand_sizes.size })
    and (@draw_keys.has(key) or @hand_sizes.sum() + @draw_keys.size < @order.size)
}

// The key has taken the top card, unless it already had one, and nothing else has been picked up.
pub spec fn Deal.is_after_drawing(self, before: Deal, key: PickupKey) -> Bool {
  @follows(before)
    and @hand_keys == before.hand_keys
    and @draw_keys
      == if before.draw_keys.has(key) { before.draw_keys } else { before.draw_keys + [key] }
}

// All the cards, as they were dealt.
pub spec fn Deal.dealt(self) -> [Card] { @order }

pub spec fn Deal.hand(self, seat: Int) -> [Card] {
  require 0 <= seat < @hand_sizes.size

  request.hand_in(@order, @hand_sizes, seat)
}

// Whether two deals look alike to someone who sees only the backs of the cards.
pub spec fn Deal.looks_like(self, other: Deal) -> Bool {
  @hand_sizes == other.hand_sizes
    and @order.size == other.order.size
    and @draw_keys.size == other.draw_keys.size
    and @hand_keys.map(key => key is none) == other.hand_keys.map(key => key is none)
}

// Whether a key holds the same seats, and the same place in the pile, in both deals.
pub spec fn Deal.agrees_on(self, other: Deal, key: PickupKey) -> Bool {
  @draw_keys.find(key) == other.draw_keys.find(key)
    and every seat in 0..@hand_keys.size { @is_held_by(seat, key) == other.is_held_by(seat, key) }
}

pub fn Deal.new(order: [Card], hand_sizes: [Count]) -> Deal {
  proved require hand_sizes.sum() <= order.size
  claim result.dealt() == order and result.hand_sizes == hand_sizes and result.is_untouched()

  Deal {
    hand_sizes: copy hand_sizes,
    order: copy order,
    hand_keys: List<PickupKey?>.filled(hand_sizes.size, none),
  }
}

pub fn Deal.take_hand(edit self, seat: Size, key: PickupKey) -> List<Card> {
  claim succeeds == (old self).may_take(seat, key)
  claim if succeeds {
    @is_after_taking(old self, seat, key) and result == @hand(seat)
  }

  if seat >= @hand_sizes.size { fail Refusal.no_such_seat }
  if @hand_keys[seat] is some(holder) and holder != key { fail Refusal.hand_taken }
  @hand_keys[seat] = key
  start = @hand_sizes[..seat].sum()
  copy @order[start..start + @hand_sizes[seat]]
}

pub fn Deal.draw(edit self, seat: Size?, key: PickupKey) -> Card {
  claim succeeds == (old self).may_draw(seat, key)
  claim if succeeds {
    @is_after_drawing(old self, key) and @drawn_by(key) == result
  }

  if seat is some(named) and named >= @hand_sizes.size { fail Refusal.no_such_seat }
  top = @hand_sizes.sum()
  if @draw_keys.find(key) is some(depth) { return @order[top + depth] }
  if @pile_size() == 0 { fail Refusal.pile_empty }
  @draw_keys.push(key)
  @order[top + @draw_keys.size - 1]
}

pub fn Deal.pile_size(self) -> Size { @order.size - @hand_sizes.sum() - @draw_keys.size }

// Whether each hand has been picked up.
pub fn Deal.taken(self) -> List<Bool> { @hand_keys.map(key => key is not none) }
