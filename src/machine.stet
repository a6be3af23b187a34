// The dealing machine, and what it allows when. Nothing here waits.
import ./cards { Card, max_cards }
import ./deal { Deal, PickupKey }
import ./refusal { Refusal }
import ./request { Request }
import ./run { Mismatch, Run }
import ./sorter { PocketCount }

// Each phase holds all of the machine's cards.
pub type Phase =
  | idle(hopper: List<Card>)
  | mismatch(hopper: List<Card>, report: Mismatch)
  | running(Run)
  | playing(Deal)

pub type Machine {
  pocket_count: PocketCount,
  pub readonly deck: List<Card> = cards.canasta,  // the cards that there should be
  pub readonly phase: Phase = :idle([]),
}
  // **Release.** Whenever hands are out, they and the pile are exactly the declared deck.
  claim if @phase is :playing(deal) { is_permutation(deal.dealt(), @deck) }

  // **No card is lost or doubled.** The cards change only when a person adds or removes some.
  claim every method except [load, remove, unload] { is_permutation(@held(), (old self).held()) }

  claim not @deck.is_empty()
  claim if @phase is :running(run) { run.deck == @deck }

// The cards that are in the machine or on the table, in some order.
pub spec fn Machine.held(self) -> [Card] {
  match @phase {
    :idle(hopper) | :mismatch(hopper, _) => hopper
    :running(run) => run.held()
    :playing(deal) => deal.dealt()
  }
}

pub fn Machine.new(pocket_count: PocketCount) -> Machine { Machine { pocket_count } }

pub fn Machine.is_running(self) -> Bool { @phase is :running(_) }

// ## Between deals

// The hopper can be reached only between deals.
fn Machine.hopper(self) -> List<Card> {
  match @phase {
    :idle(hopper) | :mismatch(hopper, _) => hopper
    :running(_) => fail Refusal.busy
    :playing(_) => fail Refusal.in_play
  }
}

// Adds cards to the hopper, to be fed after those that are already there.
pub fn Machine.load(edit self, stack: [Card]) {
  hopper = @hopper()
  if hopper.size + stack.size > max_cards { fail Refusal.too_many_cards }
  @phase = :idle(hopper + stack)
}

// Picks the named cards out of the hopper.
pub fn Machine.remove(edit self, unwanted: [Card]) {
  hopper = @hopper()
  if not cards.includes(hopper, unwanted) { fail Refusal.not_in_hopper }
  @phase = :idle(cards.without(hopper, unwanted))
}

pub fn Machine.unload(edit self) {
  _ = @hopper()
  @phase = :idle([])
}

pub fn Machine.declare(edit self, deck: [Card]) {
  require not deck.is_empty()

  @phase = :idle(@hopper())  // A report of a mismatch was about the old deck.
  @deck = copy deck
}

// ## Dealing

pub fn Machine.start(edit self, request: Request) {
  claim if succeeds { @phase is :running(run) and run.request == request }

  hopper = @hopper()
  request.check_fits(@deck)
  @phase = :running(Run(hopper, @deck, request, @pocket_count))
}

// Moves one card, if the machine is running.
pub fn Machine.tick(edit self) {
  // **Order.** A run keeps its request to the end, and then deals what was asked for.
  claim if old @phase is :running(before) {
    match @phase {
      :running(run) => run.request == before.request
      :playing(deal) => before.request.named.is_prefix_of(deal.dealt())
        and deal.hand_sizes == before.request.hand_sizes
      :mismatch(_, _) => not is_permutation(before.held(), @deck)
      :idle(_) => false
    }
  }

  if edit @phase is :running(run) {
    match run.feed() {
      :unfinished => {}
      :mismatch(report) => @phase = :mismatch(run.gather(), report)
      :dealt(deal) => @phase = :playing(deal)
    }
  }
}

// Gives up a deal that's under way. It can't end a game, in case it arrives a moment too late.
pub fn Machine.stop(edit self) {
  :running(run) = @phase else fail Refusal.not_dealing
  @phase = :idle(run.gather())
}

// ## During play

pub fn Machine.take_hand(edit self, seat: Size, key: PickupKey) -> List<Card> {
  claim if succeeds {
    old @phase is :playing(deal) and seat < deal.hand_sizes.size and result == deal.hand(seat)
  }

  if edit @phase is :playing(deal) { deal.take_hand(seat, key) } else { fail Refusal.not_in_play }
}

pub fn Machine.draw(edit self, key: PickupKey) -> Card {
  claim if succeeds { old @phase is :playing(_) }

  if edit @phase is :playing(deal) { deal.draw(key) } else { fail Refusal.not_in_play }
}

// The players put all of the cards back in the hopper.
pub fn Machine.end_play(edit self) {
  :playing(deal) = @phase else fail Refusal.not_in_play
  @phase = :idle(deal.gather())
}
