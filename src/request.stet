// What a caller asks to have dealt, and the order of cards that gives it. An order has the first
// hand, then the second and so on, and then the draw pile from the top down.
import ./cards { Card, max_cards }
import ./fairness
import ./opening
import ./refusal { Refusal }

pub type Count = Int where 1 <= it <= max_cards

pub data Request {
  hand_sizes: List<Count>,
  named: List<Card>,        // how the order has to begin, with the rest left to chance
  is_opened: Bool = false,  // whether a canasta opening follows the delivery
}

pub fn Request.shuffle(seats: Count, cards_each: Count) -> Request {
  Request { hand_sizes: List.filled(seats, cards_each), named: [] }
}

// Asks for an opened shuffle, with the hands that canasta has for that many seats.
pub fn Request.canasta(seats: Count) -> Request {
  cards_each = match seats {
    2 => 15
    3 => 13
    4 => 11
    else => fail Refusal.bad_arguments
  }

  Request { ..Request.shuffle(seats, cards_each), is_opened: true }
}

pub type Hand = List<Card> where 1 <= it.size <= max_cards

// Asks for exactly these hands, and for a draw pile that begins with `pile_top`.
pub fn Request.teaching(hands: [Hand], pile_top: [Card]) -> Request {
  claim result.hand_sizes.size == hands.size and not result.is_opened
  claim every seat, hand in hands { hand_in(result.named, result.hand_sizes, seat) == hand }
  claim result.named[result.hand_sizes.sum()..] == pile_top

  var hand_sizes = List<Count>(), named = List<Card>()
  for done, next in hands {
    invariant hand_sizes.size == done and hand_sizes.sum() == named.size
    invariant every seat in 0..done { hand_in(named, hand_sizes, seat) == hands[seat] }

    hand_sizes.push(next.size)
    named.extend(next)
  }

  Request { hand_sizes, named: named + pile_top }
}

// The part of an order that goes to one seat.
pub spec fn hand_in(order: [Card], hand_sizes: [Count], seat: Int) -> [Card] {
  require 0 <= seat < hand_sizes.size and hand_sizes.sum() <= order.size

  order[hand_sizes[..seat].sum()..hand_sizes[..seat + 1].sum()]
}

// Whether the deck has enough cards for the hands and any opening, and every card that's named.
pub spec fn Request.fits(self, deck: [Card]) -> Bool {
  @hand_sizes.sum() <= deck.size
    and (if @is_opened {
      deck.size - @hand_sizes.sum() > deck.count(card => card.freezes())
    })
    and every card: Card { @named.count_of(card) <= deck.count_of(card) }
}

pub fn Request.check_fits(self, deck: [Card]) {
  claim succeeds == @fits(deck)

  if not cards.includes(deck, @named) { fail Refusal.not_in_deck }
  if @hand_sizes.sum() > deck.size { fail Refusal.deck_too_small }
  if @is_opened and not opening.has_room(deck, @hand_sizes) { fail Refusal.deck_too_small }
}

// This isn't given the loaded stack, so the way that was arranged can't affect the deal.
pub fn Request.choose_order(self, deck: [Card]) -> List<Card> {
  proved require @fits(deck)
  claim is_permutation(result, deck)
  claim @named.is_prefix_of(result)
  claim is_shuffled(result[@named.size..], cards.without(deck, @named), rolls())

  var rest = cards.without(deck, @named)
  shuffle(edit rest)
  @named + rest
}

// This is Fisher-Yates on the system's random numbers. A seeded generator can't reach every order
// of a deck, and a player could work out its seed from their own hand.
fn shuffle(edit stack: List<Card>) {
  claim is_permutation(stack, old stack)
  claim is_shuffled(stack, old stack, rolls())

  // Each roll is out of all the places that are left.
  claim before Random.below(limit) { limit == old stack.size - Random.below.calls.size }

  for last in reverse 0..stack.size {
    invariant rolls().size == stack.size - last and fairness.are_rolls(stack.size, rolls())
    invariant every at, source in fairness.sources(stack.size, rolls()) {
      stack[at] == (old stack)[source]
    }

    stack.swap(last, Random.below(last + 1))
  }
}

// The random numbers that this call has drawn.
spec fn rolls() -> [Int] { Random.below.calls.map(call => call.result else 0) }

spec fn is_shuffled(after: [Card], before: [Card], rolled: [Int]) -> Bool {
  after.size == before.size
    and rolled.size == before.size
    and fairness.are_rolls(before.size, rolled)
    and every at, source in fairness.sources(before.size, rolled) { after[at] == before[source] }
}
