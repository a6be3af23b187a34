fn parse(text: Str) -> List<Card> { cards.parse_list(text.words().list()) }

fn Machine.run_until_stopped(edit self) {
  while @is_running() { @tick() }
}

test "whichever card jams, the prepared deal still comes out" {
  order = parse("KH AS JK AS 2C KH 3D")
  var machine = Machine(2)
  machine.declare(order)
  machine.load(parse("AS AS 2C 3D KH KH JK"))
  kind = each(JamKind.all)

  // There are five passes of seven cards.
  machine.plan_jam(PlannedJam { kind, after: each(0..35) })
  machine.start(Request.teaching([order], []))
  machine.run_until_stopped()
  if kind is :hard { machine.clear_jam() } else { expect machine.retries == 1 }
  machine.run_until_stopped()
  expect machine.take_hand(0, "mabel-key") == order
}

test "losing the only card leaves a mismatch, and an empty hopper can't jam" {
  var machine = Machine(2)
  machine.declare(parse("AS"))
  machine.load(parse("AS"))
  machine.plan_jam(PlannedJam { kind: :hard, after: each(0..3) })
  machine.start(Request.shuffle(1, 1))
  machine.run_until_stopped()
  machine.clear_jam_and_lose_card()
  machine.plan_jam(PlannedJam { kind: :hard, after: 0 })
  machine.run_until_stopped()
  expect machine.phase == :mismatch([], Mismatch { missing: parse("AS"), extra: [] })
}
