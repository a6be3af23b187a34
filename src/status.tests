import random
import ./card_codes { sorted_codes }
import ./request { Request }

// Every status line from the start of a deal of the whole order, through a jam, until play begins.
fn lines_while_dealing(stack: [Card], order: List<Card>) -> List<Text> {
  var dealer = Machine(3), lines = List<Text>()
  dealer.declare(stack)
  dealer.load(stack)
  dealer.plan_jam(machine.PlannedJam { kind: :hard, after: 30 })
  dealer.start(Request.teaching([copy order[..5]], order[5..]))
  while dealer.phase is not :playing(_) {
    if dealer.is_running() { dealer.tick() } else { dealer.clear_jam() }
    lines.push(line(dealer))
  }

  lines
}

test "the progress of a deal says nothing about its order" (seed: u32) {
  stack = copy cards.pack[..12]
  var rng = random.new(seed), order = copy stack
  rng.shuffle(edit order)
  expect lines_while_dealing(stack, order) == lines_while_dealing(stack, stack)
}

test "a mismatch's list reads back as the same cards, whatever their order" (list: List<Card>) {
  if list.is_empty() {
    expect tally(list) == "-"
    return
  }

  read_back = cards.parse_list(tally(list).split(',').list())
  expect sorted_codes(read_back) == sorted_codes(list)
  expect tally(list.reversed()) == tally(list)
}
