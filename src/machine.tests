import ./card_codes { cards_from, sorted_codes }
import ./dice { Dice }

fn Machine.run_until_halted(edit self) {
  while @is_running() { @tick() }
}

test "whichever card jams, the prepared deal still comes out" {
  order = cards_from("KH AS JK AS 2C KH 3D")
  var machine = Machine(2)
  machine.declare(order)
  machine.load(cards_from("AS AS 2C 3D KH KH JK"))
  kind = each(JamKind.all)

  // There are five passes of seven cards.
  machine.plan_jam(PlannedJam { kind, after: each(0..35) })
  machine.start(Request.teaching([order], []))
  machine.run_until_halted()
  if kind is :hard { machine.clear_jam() } else { expect machine.retries == 1 }
  machine.run_until_halted()
  expect machine.take_hand(0, "mabel-key") == order
}

test "losing the only card leaves a mismatch, and an empty hopper can't jam" {
  var machine = Machine(2)
  machine.declare(cards_from("AS"))
  machine.load(cards_from("AS"))
  machine.plan_jam(PlannedJam { kind: :hard, after: each(0..3) })
  machine.start(Request.shuffle(1, 1))
  machine.run_until_halted()
  machine.clear_jam_and_lose_card()
  machine.plan_jam(PlannedJam { kind: :hard, after: 0 })
  machine.run_until_halted()
  expect machine.phase == :mismatch([], Mismatch { missing: cards_from("AS"), extra: [] })
}

// ## Fairness

// A machine that's about to shuffle all of its cards into one hand.
fn shuffling(deck: Str, stack: Str, pocket_count: PocketCount = 2) -> Machine {
  var machine = Machine(pocket_count)
  machine.declare(cards_from(deck))
  machine.load(cards_from(stack))
  machine.start(Request.shuffle(1, machine.deck.size))
  machine
}

// Finishes the deal with one sequence of random numbers, and returns the hand.
fn hand_from(take machine: Machine, number: Size) -> List<Card> {
  with Random = Dice { number } { machine.run_until_halted() }
  machine.take_hand(0, "mabel-key")
}

test "a whole deal gives each order equally often, however the cards were stacked" {
  (deck, stack, orders) = each(
    ("AS 2S 3S 4S", "AS 2S 3S 4S", 24),
    ("AS 2S 3S 4S", "4S 3S 2S AS", 24),
    ("AS 2S 3S 4S", "3S AS 4S 2S", 24),
    ("AS AS KH JK", "AS JK KH AS", 12),
    ("AS AS JK JK", "JK AS JK AS", 6),
  )
  machine = shuffling(deck, stack, each(2, 3, 16))
  var times = Map<List<Card>, Int>()
  for number in 0..24 {
    hand = hand_from(machine, number)
    expect hand == hand_from(shuffling(deck, deck), number)
    times.increment(hand)
  }

  expect times.values() == List.filled(orders, 24 / orders)
}

test "wherever it jammed, a deal that begins again owes nothing to its first shuffle" {
  deck = "AS 2S 3S 4S"
  var machine = shuffling(deck, deck)

  // There are four passes of four cards.
  machine.plan_jam(PlannedJam { kind: :hard, after: each(0..16) })
  with Random = Dice { number: each(0, 17) } { machine.run_until_halted() }
  machine.clear_jam()
  for number in 0..24 {
    expect hand_from(machine, number) == hand_from(shuffling(deck, deck), number)
  }
}

test "a canasta deal draws a random number for every place" {
  var machine = shuffling("CANASTA", "JK*4 PACK*2")
  machine.run_until_halted()
  expect Random.below.calls.map(call => call.args.n) == List.filled_by(108, done => 108 - done)
}

// ## Any sequence of buttons

// With only three kinds of card, a random stack often matches the deck or nearly does.
type Face = ace | king | joker
type Few = Int where 1 <= it <= 3
type Player = mabel | walter

type Step =
  | load(Face)
  | remove(Face)
  | unload
  | declare(Face, Face, Face)
  | shuffle(Few, Few)
  | teach(Face, Face)
  | run(ticks: u8)
  | stop
  | jam(JamKind, Few)
  | clear
  | clear_lost
  | take_hand(Few, Player)
  | draw(Player)
  | end_play

table card_of(face: Face) -> Card {
  :ace   => :suited(:ace, :spades)
  :king  => :suited(:king, :hearts)
  :joker => :joker
}

// `owned` is an outside record of which cards the machine should have.
fn Machine.take_step(edit self, step: Step, edit owned: List<Card>) {
  match step {
    :load(face) => {
      @load([card_of(face)])
      owned.push(card_of(face))
    }
    :remove(face) => {
      @remove([card_of(face)])
      _ = owned.remove(owned.find(card_of(face)) else panic("it gave up a card that it never had"))
    }
    :unload => {
      @unload()
      owned.clear()
    }
    :declare(first, second, third) => @declare([card_of(first), card_of(second), card_of(third)])
    :shuffle(seats, cards_each) => @start(Request.shuffle(seats, cards_each))
    :teach(hand, top) => @start(Request.teaching([[card_of(hand)]], [card_of(top)]))
    :run(ticks) => for _ in 0..ticks { @tick() }
    :stop => @stop()
    :jam(kind, third) => @plan_jam(PlannedJam { kind, after: third * 3 })
    :clear => @clear_jam()
    :clear_lost => {
      if @phase is :jammed(_, stuck) {
        _ = owned.remove(owned.find(stuck) else panic("a card that it never had is stuck"))
      }

      @clear_jam_and_lose_card()
    }
    :take_hand(seat, player) => _ = @take_hand(seat - 1, "key-of-{player.name}")
    :draw(player) => _ = @draw(none, "key-of-{player.name}")
    :end_play => @end_play()
  }
}

test "whatever is pressed, no card goes astray, and a complete deck can still be dealt" (
  steps: List<Step>,
) {
  var machine = Machine(2), owned = cards_from("AS KH AS")
  machine.declare(owned)
  machine.load(owned)
  machine.start(Request.shuffle(2, 1))
  for step in steps {
    machine.take_step(step, edit owned) catch _ { continue }
    if machine.phase is :playing(_) { expect sorted_codes(owned) == sorted_codes(machine.deck) }
  }

  machine.plan_jam(none)
  if machine.phase is :jammed(_, _) { machine.clear_jam() }
  machine.run_until_halted()
  if machine.phase is :playing(_) { machine.end_play() }
  expect sorted_codes(machine.hopper()) == sorted_codes(owned)

  machine.remove(owned)
  machine.load(machine.deck.reversed())
  machine.start(Request.teaching([machine.deck], []))
  machine.run_until_halted()
  expect machine.take_hand(0, "mabel-key") == machine.deck
}
