// How a canasta hand begins, once the cards have been delivered: a card is turned up, and the red
// threes in the hands are laid out and replaced.
import ./cards { Card }
import ./request { Count }

// A red three that's face up, and the seat that it's for.
pub data LaidThree { seat: Size, card: Card }

// The hands and the face-up cards of a game. It has only hands when the cards are delivered, and
// the pile then gives up one card from its top for each of the upcards and each of the threes.
pub data Layout {
  hands: List<Card>,             // one after another
  upcards: List<Card> = [],      // in the order that they were turned
  threes: List<LaidThree> = [],  // in the order that they were laid out
}

// Every game begins like this, and one that isn't opened stays so.
pub fn Layout.as_delivered(order: [Card], hands_size: Size) -> Layout {
  proved require hands_size <= order.size

  Layout { hands: copy order[..hands_size] }
}

pub fn Layout.size(self) -> Int { @hands.size + @upcards.size + @threes.size }

pub spec fn Layout.cards(self) -> [Card] { @hands + @upcards + cards_of(@threes) }

// Whether the hands leave enough cards for an opening, however the deck is ordered.
pub fn has_room(deck: [Card], hand_sizes: [Count]) -> Bool {
  deck.size - hand_sizes.sum() > deck.count(card => card.freezes())
}

// Cards are turned from the top, as far as the first that doesn't freeze the discard pile.
pub spec fn are_turned_from(upcards: [Card], pile: [Card]) -> Bool {
  not upcards.is_empty()
    and upcards.is_prefix_of(pile)
    and every at, card in upcards { card.freezes() == (at < upcards.size - 1) }
}

// No red three is left, and every other card is where it was delivered.
pub spec fn are_replaced(hands: [Card], delivered: [Card]) -> Bool {
  hands.size == delivered.size and every at, card in hands {
    not card.is_red_three() and (card == delivered[at] or delivered[at].is_red_three())
  }
}

// Only red threes are laid out, and only for seats that were dealt.
pub spec fn are_laid_out(threes: [LaidThree], seat_count: Int) -> Bool {
  every three in threes { three.card.is_red_three() and three.seat < seat_count }
}

pub spec fn cards_of(threes: [LaidThree]) -> [Card] { threes.map(three => three.card) }

// No card is lost or doubled: these are just the cards at the start of the order.
pub spec fn Layout.comes_from(self, order: [Card]) -> Bool {
  @size() <= order.size and is_permutation(@cards(), order[..@size()])
}

// The pile has a card to replace each red three that isn't face up yet.
spec fn Layout.can_finish(self, order: [Card]) -> Bool {
  @comes_from(order) and red_threes(@hands) + red_threes(order[@size()..]) <= order.size - @size()
}

pub spec fn red_threes(list: [Card]) -> Int { list.count(card => card.is_red_three()) }

pub fn open(order: [Card], hand_sizes: [Count]) -> Layout {
  proved require has_room(order, hand_sizes)
  claim never panics
  claim result.comes_from(order)
  claim are_turned_from(result.upcards, order[hand_sizes.sum()..])
  claim are_replaced(result.hands, order[..hand_sizes.sum()])
  claim are_laid_out(result.threes, hand_sizes.size)

  var layout = turn_up(order, hand_sizes.sum()), start = 0
  for seat, size in hand_sizes {
    invariant start == hand_sizes[..seat].sum() and layout.hands.size == hand_sizes.sum()
    invariant layout.can_finish(order) and are_laid_out(layout.threes, hand_sizes.size)

    for at in start..start + size {
      invariant layout.can_finish(order) and are_laid_out(layout.threes, hand_sizes.size)
      invariant layout.is_replaced_before(at, order) and layout.hands.size == hand_sizes.sum()

      layout.replace_red_three(order, seat, at)
    }

    start += size
  }

  layout
}

spec fn Layout.is_replaced_before(self, end: Int, order: [Card]) -> Bool {
  @hands.size <= order.size and every at, card in @hands {
    if at < end {
      not card.is_red_three() and (card == order[at] or order[at].is_red_three())
    } else {
      card == order[at]
    }
  }
}

fn turn_up(order: [Card], hands_size: Size) -> Layout {
  proved require order.size - hands_size > order.count(card => card.freezes())
  claim never panics
  claim result.hands == order[..hands_size] and result.threes.is_empty()
  claim are_turned_from(result.upcards, order[hands_size..]) and result.can_finish(order)

  pile = order[hands_size..]
  prove order == order[..hands_size] + pile
  prove pile.count(card => card.freezes()) < pile.size
  last = pile.find_where(card => not card.freezes()) else panic("there's room for an upcard")
  spec rest = order[hands_size + last + 1..]
  prove pile == pile[..last] + [pile[last]] + rest
  prove pile[..last].count(card => card.freezes()) == last
  prove red_threes(order[..hands_size]) <= order[..hands_size].count(card => card.freezes())
  Layout { ..Layout.as_delivered(order, hands_size), upcards: copy pile[..last + 1] }
}

// If that place in the hands has a red three, it takes cards from the pile until it has another.
fn Layout.replace_red_three(edit self, order: [Card], seat: Size, at: Size) {
  proved require @can_finish(order) and at < @hands.size
  claim never panics
  claim @can_finish(order) and @upcards == old @upcards
  claim @hands == (old @hands).with_item_at(at, @hands[at]) and not @hands[at].is_red_three()
  claim @hands[at] == old @hands[at] or (old @hands[at]).is_red_three()
  claim every three in @threes {
    (old @threes).has(three) or (three.card.is_red_three() and three.seat == seat)
  }

  while @hands[at].is_red_three() {
    invariant @can_finish(order) and @hands.size == old @hands.size

    top = order[@size()]
    prove order[..@size() + 1] == order[..@size()] + [top]
    @threes.push(LaidThree { seat, card: replace(edit @hands[at], top) })
  }
}
