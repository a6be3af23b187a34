// Puts a stack into a given order, using only a hopper and a few pockets.
//
// It's a radix sort. Each card is given its place in the final order. A pass feeds every card to
// the pocket for one digit of its place, lowest digit first, and then stacks the pockets back in
// the hopper. Cards leave the hopper from the bottom and land on top of a pocket, so they keep
// their order there.
//
// An order that's nearly right could be sorted in fewer passes. That's left undone on purpose,
// since the number of passes would then say something about the deal.
import ./cards { Card }

pub type PocketCount = Int where 2 <= it <= 16

// A card, and where the plan says that it has to end up.
data Tracked { card: Card, place: Size }

pub type Sorter {
  pub readonly order: List<Card>,
  pub readonly pass: Size = 0,  // how many passes are complete
  digit_value: Size = 1,        // what this pass's digit is worth: 1, and then a power of pockets
  hopper: List<Tracked>,
  pockets: List<List<Tracked>>,
}
  claim 2 <= @pockets.size <= 16 and @digit_value >= 1 and not @hopper.is_empty()
  claim @pass < @digit_value

  // No card is lost or doubled.
  claim is_permutation(joined(@pockets) + @hopper, numbered(@order))

  // The earlier passes sorted the cards by their lower digits, and this one keeps that order.
  claim sorted_below(@hopper, @digit_value)
  claim every digit, pocket in @pockets {
    sorted_below(pocket + @hopper, @digit_value)
      and every item in pocket { item.place / @digit_value % @pockets.size == digit }
  }

spec fn numbered(order: [Card]) -> [Tracked] {
  range_list(0, order.size).map(place => Tracked { card: order[place], place })
}

spec fn joined(pockets: [List<Tracked>]) -> [Tracked] { pockets.flat_map(pocket => pocket) }

spec fn sorted_below(items: [Tracked], limit: Int) -> Bool {
  limit >= 1 and every later in 0..items.size {
    every earlier in 0..later { items[earlier].place % limit <= items[later].place % limit }
  }
}

// How many more passes follow the one whose digit is worth `digit_value`.
pub spec fn passes_after(digit_value: Int, card_count: Int, pocket_count: Int) -> Int {
  require digit_value >= 1 and pocket_count >= 2
  decreases max(card_count - digit_value, 0)
  claim result >= 0

  next = digit_value * pocket_count
  if next < card_count { 1 + passes_after(next, card_count, pocket_count) } else { 0 }
}

pub spec fn Sorter.is_under_way(self) -> Bool { @digit_value == 1 or @digit_value < @order.size }

pub spec fn Sorter.feeds_left(self) -> Int {
  claim result >= 1

  @hopper.size + @order.size * passes_after(@digit_value, @order.size, @pockets.size)
}

// How many passes it takes to sort that many cards.
pub fn pass_count(card_count: Size, pocket_count: PocketCount) -> Size {
  claim result == 1 + passes_after(1, card_count, pocket_count)

  var passes = 1, reach = Int(pocket_count)
  while reach < card_count {
    invariant 1 + passes_after(1, card_count, pocket_count)
      == passes
        + if reach < card_count { 1 + passes_after(reach, card_count, pocket_count) } else { 0 }

    passes += 1
    reach *= pocket_count
  }

  passes
}

pub fn Sorter.new(stack: [Card], order: [Card], pocket_count: PocketCount) -> Sorter {
  proved require is_permutation(stack, order) and not stack.is_empty()
  claim result.order == order and result.is_under_way()
  claim result.feeds_left() == order.size * (1 + passes_after(1, order.size, pocket_count))

  Sorter {
    order: copy order,
    hopper: assign_places(stack, order),
    pockets: List.filled(pocket_count, List<Tracked>()),
  }
}

// Gives each card a place that wants it. Duplicates get different places.
fn assign_places(stack: [Card], order: [Card]) -> List<Tracked> {
  proved require is_permutation(stack, order)
  claim is_permutation(result, numbered(order))
  claim result.map(item => item.card) == stack
  claim never panics

  var open = List.filled_by(order.size, place => Tracked { card: order[place], place })
  var assigned = List<Tracked>()
  prove open.map(item => item.card) == order
  for done, card in stack {
    invariant is_permutation(assigned + open, numbered(order))
    invariant is_permutation(open.map(item => item.card), stack[done..])

    prove open.map(item => item.card).has(card)
    at = open.find_where(item => item.card == card) else panic("the order has every card")
    assigned.push(open.remove(at))
  }

  assigned
}

// Feeds one card to its pocket. After the last card of the last pass, it returns the sorted stack,
// and the sorter is no longer needed.
pub fn Sorter.feed(edit self) -> List<Card>? {
  proved require @is_under_way()
  claim if result is none { @is_under_way() }

  // **Order.** The passes end with the order that was asked for, whatever order went in.
  claim if result is some(stack) { stack == @order }
  claim @order == old @order
  claim old @feeds_left() == 1 + if result is none { @feeds_left() } else { 0 }

  item = @hopper.remove(0)
  digit = item.place / @digit_value % @pockets.size
  @pockets[digit].push(item)
  proof joined_after_push(old @pockets, @pockets, digit, item)
  prove is_permutation(joined(@pockets) + @hopper, numbered(@order))
  if not @hopper.is_empty() { return none }

  @hopper = empty_pockets(edit @pockets, @digit_value)
  @digit_value *= @pockets.size
  @pass += 1
  if @digit_value < @hopper.size { return none }

  proof fully_sorted(@hopper, @order, @digit_value)
  @hopper.map(each => each.card)
}

// Stacks the pockets in order, which sorts the cards by one more digit.
fn empty_pockets(edit pockets: List<List<Tracked>>, digit_value: Size) -> List<Tracked> {
  proved require pockets.size >= 2
  proved require every digit, pocket in pockets {
    sorted_below(pocket, digit_value)
      and every item in pocket { item.place / digit_value % pockets.size == digit }
  }

  claim result == joined(old pockets)
  claim sorted_below(result, digit_value * pockets.size)
  claim pockets.size == old pockets.size and every pocket in pockets { pocket.is_empty() }

  var stack = List<Tracked>()
  for digit, pocket in pockets {
    // What's stacked so far is sorted by the new digit too, and comes before all of this pocket.
    invariant sorted_below(stack, digit_value * pockets.size)
    invariant every item in stack {
      item.place % (digit_value * pockets.size) < digit * digit_value
    }

    prove every item in pocket {
      item.place % (digit_value * pockets.size) == digit * digit_value + item.place % digit_value
    }

    stack.extend(pocket)
  }

  pockets = List.filled(pockets.size, List<Tracked>())
  stack
}

pub fn Sorter.next_card(self) -> Card {
  claim @order.has(result)

  @hopper[0].card
}

// How many cards this pass has still to feed.
pub fn Sorter.waiting(self) -> Size { @hopper.size }

// Once every digit is sorted, each card is at its place.
proof fn fully_sorted(items: [Tracked], order: [Card], limit: Int) {
  require is_permutation(items, numbered(order)), sorted_below(items, limit), items.size <= limit
  claim items.map(item => item.card) == order

  permutation_sorted(items, numbered(order), (a, b) => a.place < b.place)
}

proof fn joined_after_push(
  before: [List<Tracked>],
  after: [List<Tracked>],
  at: Int,
  item: Tracked,
) {
  require 0 <= at < before.size, after.size == before.size, after[at] == before[at] + [item]
  require every other in 0..before.size { other == at or after[other] == before[other] }
  claim is_permutation(joined(after), joined(before) + [item])

  prove after[..at] == before[..at] and after[at + 1..] == before[at + 1..]
  prove before == before[..at] + [before[at]] + before[at + 1..]
  prove after == after[..at] + [after[at]] + after[at + 1..]
}
