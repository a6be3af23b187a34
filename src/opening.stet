// How a canasta hand begins, once the cards have been delivered: a card is turned up, and the red
// threes in the hands are laid out and replaced.
import ./cards { Card }
import ./request { Count }

// A red three that's face up, and the seat that it's for.
pub data LaidThree { seat: Size, card: Card }

// The pile has given up one card from its top for each of the upcards and each of the threes.
pub data Opening {
  hands: List<Card>,             // one after another
  upcards: List<Card> = [],      // in the order that they were turned
  threes: List<LaidThree> = [],  // in the order that they were laid out
}

// Whether the hands leave enough cards for an opening, however the deck is ordered.
pub fn has_room(deck: [Card], hand_sizes: [Count]) -> Bool {
  deck.size - hand_sizes.sum() > deck.count(card => card.freezes())
}

pub fn open(order: [Card], hand_sizes: [Count]) -> Opening {
  proved require has_room(order, hand_sizes)

  pile = order[hand_sizes.sum()..]
  last = pile.find_where(card => not card.freezes()) else panic("there's room for an upcard")
  var hands = copy order[..hand_sizes.sum()], threes = List<LaidThree>()
  var start = 0
  for seat, size in hand_sizes {
    for at in start..start + size {
      while hands[at].is_red_three() {
        threes.push(LaidThree { seat, card: hands[at] })
        hands[at] = pile[last + threes.size]
      }
    }

    start += size
  }

  Opening { hands, upcards: copy pile[..last + 1], threes }
}
