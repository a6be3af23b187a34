fn parse(text: Str) -> List<Card> { parse_list(text.words().list()) }

expect parse("as 10H jk*2") == [:suited(:ace, :spades), :suited(:ten, :hearts), :joker, :joker]
expect parse("JK*1000").size == 1_000

expect without(parse("AS KH AS JK"), parse("AS JK JK 2C")) == parse("KH AS")
expect includes(parse("AS KH AS"), parse("AS AS"))
expect not includes(parse("AS KH KH"), parse("AS AS"))

expect pack.filter(card => card.is_red_three()) == parse("3D 3H")
expect (pack + [Card.joker]).filter(card => card.freezes()) == parse("2C 2D 3D 2H 3H 2S JK")

test "a canasta deck has two of each card, and four jokers" {
  expect parse("CANASTA") == parse("PACK*2 JK*4")
  expect canasta.size == 108
  expect canasta.count(card => card is :joker) == 4
  wanted = Card.suited(each(Rank.all), each(Suit.all))
  expect canasta.count(card => card == wanted) == 2
}

test "a card's code reads back as that card" (card: Card) { expect parse(card.code()) == [card] }

test "a word that isn't a card is refused" {
  expect parse(each("1S", "S", "ASS", "AS*", "AS*0", "AS*-1", "*2", "AS*2*2", "é")) fails :bad_card
}

test "a list can't grow past the limit" {
  text = each("JK*1001", "JK*1000 AS", "CANASTA*10", "PACK*9223372036854775807")
  expect parse(text) fails :too_many_cards
}
