// Playing cards, and how they're written. Two copies of a card can't be told apart.
import ./refusal { Refusal }

// The most cards in the hopper or the deck. It's over nine canasta decks.
pub const max_cards = 1_000

pub table Rank | symbol: Str {
  ace          | "A"
  two          | "2"
  three        | "3"
  four         | "4"
  five         | "5"
  six          | "6"
  seven        | "7"
  eight        | "8"
  nine         | "9"
  ten          | "10"
  jack         | "J"
  queen        | "Q"
  king         | "K"
}

pub table Suit | symbol: Str {
  clubs        | "C"
  diamonds     | "D"
  hearts       | "H"
  spades       | "S"
}

pub type Card = suited(Rank, Suit) | joker

pub fn Card.code(self) -> Text {
  match self {
    :suited(rank, suit) => "{rank.symbol}{suit.symbol}"
    :joker => "JK"
  }
}

pub fn Card.is_red_three(self) -> Bool { self is :suited(:three, :diamonds | :hearts) }

// Whether turning this card up freezes the discard pile, so that another is turned onto it.
pub fn Card.freezes(self) -> Bool { self is :joker | :suited(:two, _) or @is_red_three() }

pub type Deck = List<Card> where not it.is_empty()

// The 52 cards of one pack, without jokers.
pub const pack: List<Card> =
  Suit.all.flat_map(suit => Rank.all.map(rank => Card.suited(rank, suit)))

pub const canasta: List<Card> = pack + pack + List.filled(4, Card.joker)

// Takes one copy of a card from `stack` for each copy in `unwanted`, as far as there are any.
pub fn without(stack: [Card], unwanted: [Card]) -> List<Card> {
  claim every card: Card {
    result.count_of(card) == max(stack.count_of(card) - unwanted.count_of(card), 0)
  }

  var rest = copy stack
  for next in unwanted {
    if rest.find(next) is some(at) { _ = rest.remove(at) }
  }

  rest
}

// Whether `stack` has every one of `wanted`, counting duplicates.
pub fn includes(stack: [Card], wanted: [Card]) -> Bool {
  claim result == every card: Card { wanted.count_of(card) <= stack.count_of(card) }

  without(wanted, stack).is_empty()
}

// Reads words such as `QS`, `JK*4`, `PACK*2` and `CANASTA`, in either case.
pub fn parse_list(words: [Str]) -> List<Card> {
  var list = List<Card>()
  for word in words {
    (name, count_text) = word.cut('*')
    group = parse_group(name.upper_ascii()) else fail Refusal.bad_card
    count = (count_text else "1").parse_digits(10) else fail Refusal.bad_card
    if count == 0 { fail Refusal.bad_card }
    if count > (max_cards - list.size) / group.size { fail Refusal.too_many_cards }
    for _ in 0..count { list.extend(group) }
  }

  list
}

fn parse_group(name: Str) -> List<Card>? {
  match name {
    "CANASTA" => canasta
    "PACK" => pack
    "JK" => [:joker]
    else => [try pack.first_where(card => card.code() == name)]
  }
}
