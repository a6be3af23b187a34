import ./card_codes { cards_from }

expect cards_from("as 10H jk*2") == [:suited(:ace, :spades), :suited(:ten, :hearts), :joker, :joker]
expect cards_from("JK*1000").size == 1_000

expect without(cards_from("AS KH AS JK"), cards_from("AS JK JK 2C")) == cards_from("KH AS")
expect includes(cards_from("AS KH AS"), cards_from("AS AS"))
expect not includes(cards_from("AS KH KH"), cards_from("AS AS"))

expect pack.filter(card => card.is_red_three()) == cards_from("3D 3H")
expect (pack + [Card.joker]).filter(card => card.freezes()) == cards_from("2C 2D 3D 2H 3H 2S JK")

test "a canasta deck has two of each card, and four jokers" {
  expect cards_from("CANASTA") == cards_from("PACK*2 JK*4")
  expect canasta.size == 108
  expect canasta.count(card => card is :joker) == 4
  wanted = Card.suited(each(Rank.all), each(Suit.all))
  expect canasta.count(card => card == wanted) == 2
}

test "a card's code reads back as that card" (card: Card) {
  expect cards_from(card.code()) == [card]
}

test "a word that isn't a card is refused" {
  expect cards_from(
    each("1S", "S", "ASS", "AS*", "AS*0", "AS*-1", "*2", "AS*2*2", "é")
  ) fails :bad_card
}

test "a list can't grow past the limit" {
  text = each("JK*1001", "JK*1000 AS", "CANASTA*10", "PACK*9223372036854775807")
  expect cards_from(text) fails :too_many_cards
}
