import ./card_codes { cards_from }
import ./dice { Dice }

test "the hands may use the whole deck, but no more" {
  Request.shuffle(4, 13).check_fits(cards.pack)
  expect Request.shuffle(1, 53).check_fits(cards.pack) fails :deck_too_small
  expect Request.shuffle(1_000, 1_000).check_fits(cards.pack) fails :deck_too_small
}

test "a card can be named only as often as the deck has it" {
  Request { hand_sizes: [2], named: cards_from("AS AS") }.check_fits(cards.canasta)
  three = Request { hand_sizes: [3], named: cards_from("AS AS AS") }
  expect three.check_fits(cards.canasta) fails :not_in_deck
}

test "each order of the unnamed cards comes from exactly one sequence of random numbers" {
  request = Request { hand_sizes: [1], named: cards_from("JK") }
  deck = cards_from("AS 2S JK 3S 4S 5S")
  var orders = Set<List<Card>>()
  for number in 0..120 {
    with Random = Dice { number } { expect orders.add(request.choose_order(deck)) }
  }
}
