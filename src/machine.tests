fn parse(text: Str) -> List<Card> { cards.parse_list(text.words().list()) }

fn Machine.run_until_stopped(edit self) {
  while @is_running() { @tick() }
}

test "whichever card jams, the prepared deal still comes out" {
  order = parse("KH AS JK AS 2C KH 3D")
  var machine = Machine(2)
  machine.declare(order)
  machine.load(parse("AS AS 2C 3D KH KH JK"))
  kind = each(JamKind.all)

  // There are five passes of seven cards.
  machine.plan_jam(PlannedJam { kind, after: each(0..35) })
  machine.start(Request.teaching([order], []))
  machine.run_until_stopped()
  if kind is :hard { machine.clear_jam() } else { expect machine.retries == 1 }
  machine.run_until_stopped()
  expect machine.take_hand(0, "mabel-key") == order
}

test "losing the only card leaves a mismatch, and an empty hopper can't jam" {
  var machine = Machine(2)
  machine.declare(parse("AS"))
  machine.load(parse("AS"))
  machine.plan_jam(PlannedJam { kind: :hard, after: each(0..3) })
  machine.start(Request.shuffle(1, 1))
  machine.run_until_stopped()
  machine.clear_jam_and_lose_card()
  machine.plan_jam(PlannedJam { kind: :hard, after: 0 })
  machine.run_until_stopped()
  expect machine.phase == :mismatch([], Mismatch { missing: parse("AS"), extra: [] })
}

// ## Any sequence of buttons

// With only three kinds of card, a random stack often matches the deck or nearly does.
type Face = ace | king | joker
type Few = Int where 1 <= it <= 3
type Player = mabel | walter

type Step =
  | load(Face)
  | remove(Face)
  | unload
  | declare(Face, Face, Face)
  | shuffle(Few, Few)
  | teach(Face, Face)
  | run(ticks: u8)
  | stop
  | jam(JamKind, Few)
  | clear
  | clear_lost
  | take_hand(Few, Player)
  | draw(Player)
  | end_play

table card_of(face: Face) -> Card {
  :ace   => :suited(:ace, :spades)
  :king  => :suited(:king, :hearts)
  :joker => :joker
}

fn codes(list: [Card]) -> List<Text> { list.map(card => card.code()).sorted() }

// `owned` is an outside record of which cards the machine should have.
fn Machine.take_step(edit self, step: Step, edit owned: List<Card>) {
  match step {
    :load(face) => {
      @load([card_of(face)])
      owned.push(card_of(face))
    }
    :remove(face) => {
      @remove([card_of(face)])
      _ = owned.remove(owned.find(card_of(face)) else panic("it gave up a card that it never had"))
    }
    :unload => {
      @unload()
      owned.clear()
    }
    :declare(first, second, third) => @declare([card_of(first), card_of(second), card_of(third)])
    :shuffle(seats, cards_each) => @start(Request.shuffle(seats, cards_each))
    :teach(hand, top) => @start(Request.teaching([[card_of(hand)]], [card_of(top)]))
    :run(ticks) => for _ in 0..ticks { @tick() }
    :stop => @stop()
    :jam(kind, third) => @plan_jam(PlannedJam { kind, after: third * 3 })
    :clear => @clear_jam()
    :clear_lost => {
      if @phase is :jammed(_, stuck) {
        _ = owned.remove(owned.find(stuck) else panic("a card that it never had is stuck"))
      }

      @clear_jam_and_lose_card()
    }
    :take_hand(seat, player) => _ = @take_hand(seat - 1, "key-of-{player.name}")
    :draw(player) => _ = @draw("key-of-{player.name}")
    :end_play => @end_play()
  }
}

test "whatever is pressed, no card goes astray, and a complete deck can still be dealt" (
  steps: List<Step>,
) {
  var machine = Machine(2), owned = parse("AS KH AS")
  machine.declare(owned)
  machine.load(owned)
  machine.start(Request.shuffle(2, 1))
  for step in steps {
    machine.take_step(step, edit owned) catch _ { continue }
    if machine.phase is :playing(_) { expect codes(owned) == codes(machine.deck) }
  }

  machine.plan_jam(none)
  if machine.phase is :jammed(_, _) { machine.clear_jam() }
  machine.run_until_stopped()
  if machine.phase is :playing(_) { machine.end_play() }
  expect codes(machine.hopper()) == codes(owned)

  machine.remove(owned)
  machine.load(machine.deck.reversed())
  machine.start(Request.teaching([machine.deck], []))
  machine.run_until_stopped()
  expect machine.take_hand(0, "mabel-key") == machine.deck
}
