import ./card_codes { cards_from }

fn small_deal() -> Deal { Deal(cards_from("AS 2S 3S 4S 5S 6S 7S"), [2, 3]) }

test "a hand belongs to the key that took it" {
  var deal = small_deal()
  expect deal.take_hand(1, "mabel-key") == cards_from("3S 4S 5S")
  expect deal.taken() == [false, true]
  expect deal.take_hand(1, "mabel-key") == cards_from("3S 4S 5S")
  expect deal.take_hand(1, "walter-key") fails :hand_taken
  expect deal.take_hand(0, "walter-key") == cards_from("AS 2S")
  expect deal.take_hand(2, "walter-key") fails :no_such_seat
}

test "each new key draws the next card, and an old one shows its own again" {
  var deal = small_deal()
  expect deal.draw(none, "first-key")?.code() == "6S"
  expect deal.draw(none, "first-key")?.code() == "6S"
  expect deal.pile_size() == 1
  expect deal.draw(none, "second-key")?.code() == "7S"
  expect deal.draw(none, "third-key") fails :pile_empty
  expect deal.draw(none, "first-key")?.code() == "6S"
}
