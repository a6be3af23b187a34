const vocabulary: List<Text> = "STATUS DECK LOAD REMOVE SHUFFLE TEACH PLAY TAKE DRAW TABLE LEFT JAM HARD CLEAR PILE OPEN / AS JK*999 PACK * 0 1 1000 mabel-key".words()
  .map(word => copy word)

test "any line is either parsed or refused" (noise: List<u8>, picks: List<u8>) {
  line = picks.map(pick => vocabulary[pick % vocabulary.size]).join(" ")
  _ = parse(each(noise, copy line.bytes, concat([line, noise]))) catch _ { return }
}

type FewCards = List<Card> where 1 <= it.size <= 15
type FewHands = List<FewCards> where 1 <= it.size <= 6

fn written(list: [Card]) -> Text { list.map(card => card.code()).join(" ") }

test "a teaching deal is read in the order that it was written" (
  hands: FewHands,
  pile_top: FewCards?,
) {
  var line = "TEACH {hands.map(hand => written(hand)).join(" / ")}"
  var named = hands.flat_map(hand => hand)
  if pile_top is some(top) {
    line.add(" PILE {written(top)}")
    named.extend(top)
  }

  :deal(request) = parse(line) else panic("it wasn't read as a deal")
  expect request.named == named
  expect request.hand_sizes.map(size => Int(size)) == hands.map(hand => Int(hand.size))
}

test "OPEN can only be the last word of a whole deal" {
  deal = each("SHUFFLE 4 11", "TEACH AS / KH", "TEACH AS PILE KH")
  :deal(plain) = parse(deal) else panic("it wasn't read as a deal")
  expect not plain.is_opened
  expect parse("{deal} {each("OPEN", "open")}") == :deal(Request { ..plain, is_opened: true })
}

test "PLAY is an opened shuffle of canasta's hands" {
  (seats, size) = each((2, 15), (3, 13), (4, 11))
  expect parse("play {seats}") == parse("SHUFFLE {seats} {size} OPEN")
}

test "OPEN anywhere else is refused" {
  for line in ["SHUFFLE 4 OPEN", "SHUFFLE 4 11 OPEN OPEN", "TEACH OPEN", "TEACH AS PILE OPEN"] {
    expect parse(line) fails :bad_arguments
  }

  expect parse("TEACH AS OPEN PILE KH") fails :bad_card
}

test "a key has 8 to 64 bytes, and is kept just as it was written" {
  key = each("Mabel-42", "Mabel-42".repeat(8))
  expect parse("draw {key}") is :draw(none, read_key) and read_key == key
  expect parse("draw 3 {key}") is :draw(some(2), draw_key) and draw_key == key
  expect parse("take 3 {key}") is :take_hand(2, seat_key) and seat_key == key
  expect parse("DRAW {"k".repeat(each(7, 65))}") fails :bad_key
}
