// Compares whole games with a plain model of the rules, which knows cards only by their codes.
import ./protocol

// With so few kinds of card, red threes often come together, and at the end of the pile.
table Face    | code: Str {
  diamond     | "3D"
  heart       | "3H"
  black_three | "3S"
  two         | "2H"
  joker       | "JK"
  nine        | "9C"
  king        | "KD"
  ace         | "AS"
}

type Hand = List<Face> where 1 <= it.size <= 4
type Hands = List<Hand> where 1 <= it.size <= 3
type Pile = List<Face> where 1 <= it.size <= 20
type Seat = Int where 1 <= it <= 4
type KeyNumber = Int where 1 <= it <= 21
type Press = take_hand(Seat) | draw(Seat?, KeyNumber)

type Model {
  is_opened: Bool,
  hands: List<List<Text>>,
  pile: List<Text>,
  up: List<Text> = [],
  threes: List<List<Text>>,
  draws: Map<Int, Text> = Map(),
  drawn_for: Map<Int, Int> = Map(),  // the seat that each key first named, if its draw named one
}

fn is_red_three(code: Str) -> Bool { code is "3D" | "3H" }

fn is_wild_or_red_three(code: Str) -> Bool { code is "JK" | "2H" | "3D" | "3H" }

fn Model.open(edit self) {
  @up.push(@pile.remove(0))
  while is_wild_or_red_three(@up[@up.size - 1]) { @up.push(@pile.remove(0)) }
  for seat in 0..@hands.size {
    for at in 0..@hands[seat].size {
      if is_red_three(@hands[seat][at]) {
        @threes[seat].push(@hands[seat][at])
        @hands[seat][at] = @next_card(seat)
      }
    }
  }
}

fn Model.next_card(edit self, seat: Int) -> Text {
  if @pile.is_empty() { return "-" }
  code = @pile.remove(0)
  if not (@is_opened and is_red_three(code)) { return code }
  @threes[seat].push(code)
  @next_card(seat)
}

fn Model.answer(edit self, press: Press) -> Text {
  match press {
    :take_hand(seat) | :draw(some(seat), _) if seat > @hands.size => "no_such_seat"
    :take_hand(seat) => "cards {@hands[seat - 1].join(" ")}"
    :draw(none, _) if @is_opened => "seat_needed"
    :draw(some(seat), key) if @drawn_for.get(key) is some(owner) and owner != seat => "key_in_use"
    :draw(seat, key) => {
      if not @draws.has(key) {
        if @pile.is_empty() { return "pile_empty" }
        @draws[key] = @next_card((seat else 1) - 1)
        if seat is some(named) { @drawn_for[key] = named }
      }

      "cards {@draws[key]}"
    }
  }
}

fn listed(codes: [Text]) -> Text {
  if codes.is_empty() { "-" } else { codes.join(",") }
}

fn Model.table_line(self) -> Text {
  threes = @threes.map(laid => listed(laid)).join("/")
  "table up={listed(@up)} frozen={if @up.size > 1 { "yes" } else { "no" }} threes={threes}"
}

// Draws from a copy of the game until its pile is empty.
fn draws_to_empty(take model: Model) -> Int {
  var draws = 0
  while not model.pile.is_empty() {
    _ = model.next_card(0)
    draws += 1
  }

  draws
}

// Nobody may learn which card is at the bottom, so LEFT gives the fewest draws that it could be.
fn Model.left_line(self) -> Text {
  counts = List.filled_by(@pile.size + 1, cut => {
    draws_to_empty(Model { ..self, pile: @pile[cut..] + @pile[..cut] })
  })

  "left draws={counts.min() else panic("there's always a cut")}"
}

fn request_for(press: Press) -> Text {
  match press {
    :take_hand(seat) => "TAKE {seat} seat-key-{seat}"
    :draw(some(seat), key) => "DRAW {seat} draw-key-{key}"
    :draw(none, key) => "DRAW draw-key-{key}"
  }
}

// Returns the reply, or the name of the refusal.
fn send(edit machine: Machine, line: Str) -> Text {
  reply = carry_out(edit machine, protocol.parse(line)) catch refusal { return refusal.name }
  while machine.is_running() { machine.tick() }
  reply
}

fn model_cards(faces: [Face]) -> List<Text> { faces.map(face => copy face.code) }

test "a game follows the rules, opened or not" (hands: Hands, pile: Pile, presses: List<Press>) {
  var model = Model {
    is_opened: each(true, false),
    hands: hands.map(hand => model_cards(hand)),
    pile: model_cards(pile),
    threes: List.filled(hands.size, List<Text>()),
  }

  deck = (model.hands.flatten() + model.pile).sorted()
  var machine = Machine(2)
  for verb in ["DECK", "LOAD"] { _ = send(edit machine, "{verb} {deck.join(" ")}") }

  taught = "{model.hands.map(hand => hand.join(" ")).join(" / ")} PILE {model.pile.join(" ")}"
  started = send(edit machine, "TEACH {taught} {if model.is_opened { "OPEN" } else { "" }}")
  if model.is_opened {
    if pile.size <= deck.count(code => is_wild_or_red_three(code)) {
      expect started == "deck_too_small"
      return
    }

    model.open()
  }

  // Whatever was pressed, the game ends with every hand taken and the pile drawn.
  var script = copy presses
  for seat in 1..=hands.size { script.push(:take_hand(seat)) }
  for key in 1..=21 { script.push(:draw(hands.size, key)) }
  for press in script {
    expect send(edit machine, "LEFT") == model.left_line()
    expect send(edit machine, "TABLE") == model.table_line()
    expect send(edit machine, "STATUS").ends_with(" pile={model.pile.size}")
    expect send(edit machine, request_for(press)) == model.answer(press)
  }
}
