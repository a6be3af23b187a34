import random
import ./card_codes { cards_from }

// Feeds until the sort ends, and returns the stack and the number of feeds.
fn sort(stack: [Card], order: [Card], pocket_count: PocketCount) -> (List<Card>, Int) {
  var sorter = Sorter(stack, order, pocket_count), feeds = 1
  loop {
    if sorter.feed() is some(sorted) { return (sorted, feeds) }
    feeds += 1
  }
}

// Every card, from the pockets and then the hopper.
fn Sorter.gather(self) -> List<Card> {
  (@pockets.flat_map(pocket => pocket) + copy @hopper).map(item => item.card)
}

expect pass_count(108, 4) == 4
expect pass_count(64, 4) == 3
expect pass_count(65, 4) == 4
expect pass_count(1, 2) == 1

test "a pass sends each card to the pocket for its lowest digit" {
  var sorter = Sorter(cards_from("5C 4C 3C 2C AC"), cards_from("AC 2C 3C 4C 5C"), 2)
  for _ in 0..3 { expect sorter.feed() is none }
  expect sorter.gather() == cards_from("5C 3C 4C 2C AC")
  for _ in 0..2 { expect sorter.feed() is none }
  expect sorter.gather() == cards_from("5C 3C AC 4C 2C")
  expect sorter.pass == 1 and sorter.waiting() == 5
}

test "every size of stack is sorted in just the planned passes" {
  pocket_count = each(2..=16)
  var rng = random.new(pocket_count)
  for size in 1..=108 {
    var stack = rng.sample(cards.canasta, size), order = copy stack
    rng.shuffle(edit order)
    expect sort(stack, order, pocket_count) == (order, size * pass_count(size, pocket_count))
  }
}
