// The part of the proof of secrecy that needs a deal's private fields. Begin at secrecy.stet.
part of deal

// Whether two deals look alike to someone who sees only the face-up cards, and the others' backs.
pub spec fn Deal.looks_like(self, other: Deal) -> Bool {
  @hand_sizes == other.hand_sizes
    and @order.size == other.order.size
    and @is_opened == other.is_opened
    and @layout.upcards == other.layout.upcards
    and @layout.threes == other.layout.threes
    and @drawn().size == other.drawn().size
    and @draws.size == other.draws.size
    and @hand_keys.map(key => key is none) == other.hand_keys.map(key => key is none)
}

// Whether a key holds the same hands in both deals, and has made the same draw for the same seat.
pub spec fn Deal.agrees_on(self, other: Deal, key: PickupKey) -> Bool {
  @find_draw(key) == other.find_draw(key)
    and @seat_of(key) == other.seat_of(key)
    and every seat in 0..@hand_keys.size { @is_held_by(seat, key) == other.is_held_by(seat, key) }
}

// Two deals that look alike still do after the same hand is taken with the same key.
pub proof fn Deal.takes_look_alike(
  self,
  other: Deal,
  before: Deal,
  other_before: Deal,
  seat: Size,
  key: PickupKey,
  known: [PickupKey],
) {
  require before.looks_like(other_before)
  require every each in known { before.agrees_on(other_before, each) }
  require @is_after_taking(before, seat, key) and other.is_after_taking(other_before, seat, key)
  claim @looks_like(other) and every each in known { @agrees_on(other, each) }
}

// Two deals that look alike still do after the same draw, if it lays out the same red threes.
pub proof fn Deal.draws_look_alike(
  self,
  other: Deal,
  before: Deal,
  other_before: Deal,
  seat: Size?,
  key: PickupKey,
  known: [PickupKey],
) {
  require before.looks_like(other_before) and known.has(key)
  require every each in known { before.agrees_on(other_before, each) }
  require @is_after_drawing(before, seat, key) and other.is_after_drawing(other_before, seat, key)
  require before.has_drawn(key) or before.threes_on_top() == other_before.threes_on_top()
  claim @looks_like(other) and every each in known { @agrees_on(other, each) }

  prove before.has_drawn(key) == other_before.has_drawn(key)
}

// LEFT's number follows from the deck and the face-up cards.
pub proof fn Deal.promises_alike(self, other: Deal) {
  require @looks_like(other) and is_permutation(@dealt(), other.dealt())
  claim @promised_draws() == other.promised_draws()

  if @is_opened {
    @hidden_threes_are_in_pile()
    other.hidden_threes_are_in_pile()
    prove red_threes(@order) == red_threes(other.order)
  }
}

proof fn Deal.hidden_threes_are_in_pile(self) {
  require @is_opened
  claim red_threes(@pile())
    == red_threes(@order) - red_threes(@layout.upcards) - @layout.threes.size

  // The hands and the draws are the only other cards that aren't face up.
  prove red_threes(@layout.hands + @drawn()) == 0
  prove red_threes(opening.cards_of(@layout.threes)) == @layout.threes.size
  prove red_threes(@layout.cards() + @drawn() + @pile()) == red_threes(@order)
}
