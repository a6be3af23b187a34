import ./dice { Dice }

fn parse(text: Str) -> List<Card> { cards.parse_list(text.words().list()) }

test "the hands may use the whole deck, but no more" {
  Request.shuffle(4, 13).check_fits(cards.pack)
  expect Request.shuffle(1, 53).check_fits(cards.pack) fails :deck_too_small
  expect Request.shuffle(1_000, 1_000).check_fits(cards.pack) fails :deck_too_small
}

test "a card can be named only as often as the deck has it" {
  Request { hand_sizes: [2], named: parse("AS AS") }.check_fits(cards.canasta)
  three = Request { hand_sizes: [3], named: parse("AS AS AS") }
  expect three.check_fits(cards.canasta) fails :not_in_deck
}

test "each order of the unnamed cards comes from exactly one sequence of random numbers" {
  request = Request { hand_sizes: [1], named: parse("JK") }
  deck = parse("AS 2S JK 3S 4S 5S")
  var orders = Set<List<Card>>()
  for number in 0..120 {
    with Random = Dice { number } { expect orders.add(request.choose_order(deck)) }
  }
}
