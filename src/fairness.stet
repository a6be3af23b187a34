// What a shuffle does with its random numbers, and the proof that this is fair. It's about places
// in the stack and not faces, so duplicates need no special case.

// The first roll picks one of `size` places, the next picks one of those that are left, and so on.
pub spec fn are_rolls(size: Int, rolls: [Int]) -> Bool {
  rolls.size <= size and every done, roll in rolls { 0 <= roll < size - done }
}

// The place that each card has come from, after these rolls.
pub spec fn sources(size: Int, rolls: [Int]) -> [Int] {
  require are_rolls(size, rolls)
  claim is_arrangement(size, result)

  roll = rolls.last() else return range_list(0, size)
  before = sources(size, rolls[..rolls.size - 1])
  place = size - rolls.size
  before.with_item_at(place, before[roll]).with_item_at(roll, before[place])
}

// Whether this has each of `size` places once.
pub spec fn is_arrangement(size: Int, places: [Int]) -> Bool {
  places.size == size and every at, place in places {
    0 <= place < size and every earlier in 0..at { places[earlier] != place }
  }
}

// **Fairness.** Every arrangement comes from exactly one sequence of rolls.
pub proof fn each_arrangement_has_one_sequence(size: Int, wanted: [Int], rolls: [Int]) {
  require is_arrangement(size, wanted), are_rolls(size, rolls), rolls.size == size
  claim (sources(size, rolls) == wanted) == (rolls == rolls_for(wanted, size))

  if sources(size, rolls) == wanted { rolls_are_determined(size, rolls, rolls_for(wanted, size)) }
}

// The rolls that fill the last `count` places as `wanted` has them.
pub spec fn rolls_for(wanted: [Int], count: Int) -> [Int] {
  require is_arrangement(wanted.size, wanted), 0 <= count <= wanted.size
  claim result.size == count and are_rolls(wanted.size, result)
  claim every at in wanted.size - count..wanted.size {
    sources(wanted.size, result)[at] == wanted[at]
  }

  if count == 0 { return [] }
  earlier = rolls_for(wanted, count - 1)
  so_far = sources(wanted.size, earlier)
  next = wanted[wanted.size - count]
  proof has_every_place(so_far, next)
  roll = so_far.find(next) else 0
  prove roll <= wanted.size - count
  prove (earlier + [roll])[..count - 1] == earlier
  earlier + [roll]
}

// The places that have been filled show what was rolled.
proof fn rolls_are_determined(size: Int, one: [Int], other: [Int]) {
  require are_rolls(size, one), are_rolls(size, other), one.size == other.size
  require every at in size - one.size..size { sources(size, one)[at] == sources(size, other)[at] }
  claim one == other

  if one.size > 0 {
    rolls_are_determined(size, one[..one.size - 1], other[..one.size - 1])
  }
}

proof fn has_every_place(places: [Int], place: Int) {
  require is_arrangement(places.size, places), 0 <= place < places.size
  claim places.has(place)

  if not places.has(place) {
    pigeonhole_in_range(places + [place], each => each, 0, places.size)
  }
}
