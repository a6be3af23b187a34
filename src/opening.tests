import ./card_codes { cards_from }

fn laid(seat: Size, code: Str) -> LaidThree { LaidThree { seat, card: cards_from(code)[0] } }

expect has_room(cards.canasta, [91]) and not has_room(cards.canasta, [92])
expect has_room(cards_from("AS 3S 3C"), [1, 1]) and not has_room(cards_from("AS 3S 3C"), [1, 2])

test "cards are turned until one isn't a joker, a two or a red three" {
  expect open(cards_from("AS JK 2C 3H 2D 3D 3C KS"), [1])
    == Layout { hands: cards_from("AS"), upcards: cards_from("JK 2C 3H 2D 3D 3C") }
}

test "each red three is replaced where it was, and so is one that replaces it" {
  expect open(cards_from("3D AS 3H  KC  3H  9C 3D 2C JK 5H 6H 7H 8H"), [3, 1, 1]) == Layout {
    hands: cards_from("2C AS JK  KC  5H"),
    upcards: cards_from("9C"),
    threes: [laid(0, "3D"), laid(0, "3D"), laid(0, "3H"), laid(2, "3H")],
  }
}

test "an opening may need the very last card" {
  expect open(cards_from("3D  JK 9C 3H AS"), [1]) == Layout {
    hands: cards_from("AS"),
    upcards: cards_from("JK 9C"),
    threes: [laid(0, "3D"), laid(0, "3H")],
  }
}
