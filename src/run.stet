// One deal that's under way. It reads every card, and only if they match the deck does it sort them
// and deliver them. The trays stay shut until the last card is in.
import ./cards { Card }
import ./deal { Deal }
import ./request { Request }
import ./sorter { PocketCount, Sorter }

type Stage =
  | reading(stack: List<Card>, fed: Size)
  | sorting(Sorter)
  | delivering(order: List<Card>, fed: Size)

pub type Run {
  pub readonly deck: List<Card>,
  pub readonly request: Request,
  pocket_count: PocketCount,
  stage: Stage,
}
  claim @request.fits(@deck) and not @deck.is_empty()
  claim match @stage {
    :reading(stack, fed) => fed < stack.size or fed == 0
    :sorting(sorter) => is_wanted(sorter.order, @deck, @request) and sorter.is_under_way()
    :delivering(order, fed) => is_wanted(order, @deck, @request) and fed < order.size
  }

spec fn is_wanted(order: [Card], deck: [Card], request: Request) -> Bool {
  is_permutation(order, deck) and request.named.is_prefix_of(order)
}

// The cards that are in the machine, in some order.
pub spec fn Run.held(self) -> [Card] {
  match @stage {
    :reading(stack, _) => stack
    :sorting(sorter) => sorter.order
    :delivering(order, _) => order
  }
}

// Until it has read every card, a run has no order.
pub spec fn Run.is_reading(self) -> Bool { @stage is :reading(_, _) }

// How many more feeds it takes to deal the cards, if they're the deck.
pub spec fn Run.feeds_left(self) -> Int {
  claim result >= 1

  match @stage {
    :reading(stack, fed) =>
      stack.size - fed + @deck.size * (sorter.passes_after(1, @deck.size, @pocket_count) + 2)
    :sorting(sorter) => sorter.feeds_left() + @deck.size
    :delivering(order, fed) => order.size - fed
  }
}

// How a stack differs from the deck. A card is listed once for each copy.
pub data Mismatch { missing: List<Card>, extra: List<Card> }

pub type Outcome = unfinished | mismatch(Mismatch) | dealt(Deal)

pub fn Run.new(stack: [Card], deck: [Card], request: Request, pocket_count: PocketCount) -> Run {
  proved require request.fits(deck) and not deck.is_empty()
  claim result.held() == stack and result.deck == deck and result.request == request
  claim result.feeds_left()
    == stack.size + deck.size * (sorter.pass_count(deck.size, pocket_count) + 1)

  Run { deck: copy deck, request, pocket_count, stage: :reading(copy stack, 0) }
}

// The card that the next feed will move. There's none if the hopper was empty from the start.
pub fn Run.next_card(self) -> Card? {
  claim if result is some(card) { @held().has(card) } else { @held().is_empty() }

  match @stage {
    :reading(stack, fed) | :delivering(stack, fed) => stack.get(fed)
    :sorting(sorter) => sorter.next_card()
  }
}

// Moves one card.
pub fn Run.feed(edit self) -> Outcome {
  claim is_permutation(@held(), old @held()) and @deck == old @deck and @request == old @request

  // The order is chosen once, when the reading ends, and just that order is dealt.
  claim Request.choose_order.calls.size <= 1
  claim if old @is_reading() and not @is_reading() {
    any Request.choose_order(asked, deck) returned order {
      asked == @request and deck == @deck and order == @held()
    }
  }

  claim if not old @is_reading() { not @is_reading() and @held() == old @held() }
  claim if result is :dealt(deal) { not @is_reading() and deal.dealt() == @held() }

  // Each feed brings the deal one nearer, and the last one ends it.
  claim if result is :unfinished { @feeds_left() == old @feeds_left() - 1 }
  claim if result is :dealt(_) { old @feeds_left() == 1 }

  // Only the exact deck is dealt, and it comes out as it was asked for.
  claim if result is :dealt(deal) {
    is_permutation(@held(), @deck)
      and is_permutation(deal.dealt(), @deck)
      and @request.named.is_prefix_of(deal.dealt())
      and deal.hand_sizes == @request.hand_sizes
      and deal.is_opened == @request.is_opened
      and deal.is_untouched()
  }

  // The exact deck is never turned away, and a report says just what would put the stack right.
  claim if result is :mismatch(report) {
    not is_permutation(@held(), @deck) and every card: Card {
      report.missing.count_of(card) == max(@deck.count_of(card) - @held().count_of(card), 0)
        and report.extra.count_of(card) == max(@held().count_of(card) - @deck.count_of(card), 0)
    }
  }

  match edit @stage {
    :reading(stack, fed) if fed + 1 < stack.size => fed += 1
    :reading(stack, _) => {
      if compare(stack, @deck) is some(report) { return :mismatch(report) }
      @stage = :sorting(Sorter(stack, @request.choose_order(@deck), @pocket_count))
    }
    :sorting(sorter) => if sorter.feed() is some(order) { @stage = :delivering(order, 0) }
    :delivering(order, fed) if fed + 1 < order.size => fed += 1
    :delivering(order, _) => {
      proof permutation_filter(order, @deck, card => card.freezes())
      return :dealt(Deal(order, @request.hand_sizes, @request.is_opened))
    }
  }

  :unfinished
}

fn compare(stack: [Card], deck: [Card]) -> Mismatch? {
  claim (result is none) == is_permutation(stack, deck)

  missing = cards.without(deck, stack)
  extra = cards.without(stack, deck)
  prove if missing.first() is some(card) { stack.count_of(card) < deck.count_of(card) }
  prove if extra.first() is some(card) { stack.count_of(card) > deck.count_of(card) }
  if missing.is_empty() and extra.is_empty() { none } else { Mismatch { missing, extra } }
}

// Returns every card, when the run ends without a deal. Once sorting has begun they go back in the
// deck's order, since the way that they lie would give away a teaching deal.
pub fn Run.gather(self) -> List<Card> {
  claim is_permutation(result, @held())
  claim if not @is_reading() { result == @deck }

  match @stage {
    :reading(stack, _) => stack
    :sorting(_) | :delivering(_, _) => @deck
  }
}

pub type Activity = reading | sorting | delivering

// Passes are numbered from 1, and include the one that reads and the one that delivers.
pub data Progress { activity: Activity, pass: Int, passes: Int, fed: Int, of: Int }

pub fn Run.progress(self) -> Progress {
  passes = sorter.pass_count(@deck.size, @pocket_count) + 2
  match @stage {
    :reading(stack, fed) => Progress { activity: :reading, pass: 1, passes, fed, of: stack.size }
    :sorting(sort) => {
      fed = sort.order.size - sort.waiting()
      Progress { activity: :sorting, pass: sort.pass + 2, passes, fed, of: sort.order.size }
    }
    :delivering(order, fed) => Progress {
      activity: :delivering,
      pass: passes,
      passes,
      fed,
      of: order.size,
    }
  }
}
