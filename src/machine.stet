// The dealing machine, and what it allows when. Nothing here waits.
import ./cards { Card, max_cards }
import ./deal { Deal, PickupKey }
import ./refusal { Refusal }
import ./request { Request }
import ./run { Mismatch, Run }
import ./sorter { PocketCount }

// Each phase holds all of the machine's cards.
pub type Phase =
  | idle(hopper: List<Card>)
  | mismatch(hopper: List<Card>, report: Mismatch)
  | running(Run)
  | jammed(run: Run, stuck: Card)
  | playing(Deal)

// The machine frees a soft jam by backing the card out. A hard one needs a person.
pub type JamKind = soft | hard

// A jam that the simulator has been told to cause, once that many more cards have moved.
pub data PlannedJam { kind: JamKind, after: Size }

pub type Machine {
  pocket_count: PocketCount,
  pub readonly deck: List<Card> = cards.canasta,  // the cards that there should be
  pub readonly phase: Phase = :idle([]),
  pub readonly retries: Size = 0,  // the soft jams in this deal
  planned_jam: PlannedJam? = none,
}
  // **Release.** Whenever hands are out, they and the pile are exactly the declared deck.
  claim if @phase is :playing(deal) { is_permutation(deal.dealt(), @deck) }

  // **No card is lost or doubled.** The cards change only when a person adds or removes some.
  claim every method except [load, remove, unload, clear_jam_and_lose_card] {
    is_permutation(@held(), (old self).held())
  }

  // Anyone can find out the hopper's order, by losing one card after another. So however a deal or
  // a game ends, nothing is left of its order but which card was lost.
  claim every method {
    if (old self).has_order() and not @has_order() {
      @held() == @deck
        or (old @phase is :jammed(_, stuck) and @held() == cards.without(@deck, [stuck]))
    }
  }

  // A refusal changes nothing.
  claim every method {
    if fails { identical(self, old self) }
  }

  claim every method except [declare] { @deck == old @deck }

  // A deal begins only when it's asked for.
  claim every method except [start] {
    if (old self).is_between_deals() { @is_between_deals() }
  }

  // Only the motor moves a deal on, and only a stop gives it up.
  claim every method except [tick, stop] {
    if old @phase is :running(_) { @phase == old @phase }
  }

  // No jam comes unless one is planned.
  claim every method except [plan_jam] {
    if old @planned_jam is none { @planned_jam is none }
  }

  // A jam stays until it's cleared.
  claim every method except [clear_jam, clear_jam_and_lose_card] {
    if old @phase is :jammed(_, _) { @phase == old @phase }
  }

  // No command changes what a deal was asked for.
  claim every method {
    if old @phase is :running(before) | :jammed(before, _)
        and @phase is :running(run) | :jammed(run, _) {
      run.request == before.request
    }
  }

  // A game begins with nothing taken or drawn.
  claim every method {
    if old @phase is not :playing(_) and @phase is :playing(deal) { deal.is_untouched() }
  }

  // A game goes on until it's ended, and cards that were picked up stay with their keys.
  claim every method except [end_play] {
    if old @phase is :playing(before) { @phase is :playing(deal) and deal.follows(before) }
  }

  // Until then, nothing changes it but picking up cards.
  claim every method except [take_hand, draw, end_play] {
    if old @phase is :playing(_) { @phase == old @phase }
  }

  claim not @deck.is_empty()
  claim if @phase is :running(run) | :jammed(run, _) { run.deck == @deck }
  claim if @phase is :jammed(run, stuck) { run.next_card() == stuck and run.held().has(stuck) }

// The cards that are in the machine or on the table, in some order.
pub spec fn Machine.held(self) -> [Card] {
  match @phase {
    :idle(hopper) | :mismatch(hopper, _) => hopper
    :running(run) | :jammed(run, _) => run.held()
    :playing(deal) => deal.dealt()
  }
}

pub spec fn Machine.is_between_deals(self) -> Bool { @phase is :idle(_) | :mismatch(_, _) }

// Whether the cards have been given an order to be dealt in.
spec fn Machine.has_order(self) -> Bool {
  match @phase {
    :idle(_) | :mismatch(_, _) => false
    :running(run) | :jammed(run, _) => not run.is_reading()
    :playing(_) => true
  }
}

pub spec fn Machine.has_planned_jam(self) -> Bool { @planned_jam is not none }

// Whether the machine is running with exactly the deck, and has that many cards still to move.
pub spec fn Machine.will_deal_in(self, moves: Int) -> Bool {
  @phase is :running(run) and is_permutation(run.held(), @deck) and run.feeds_left() == moves
}

// Each card is moved once in each pass that the status promises.
pub spec fn Machine.moves_per_deal(self) -> Int {
  @deck.size * (sorter.passes_after(1, @deck.size, @pocket_count) + 3)
}

// Whether two machines are in play, and differ only in where the face-down cards are, and in keys
// that aren't among those `known`.
pub spec fn Machine.plays_like(self, other: Machine, known: [PickupKey]) -> Bool {
  @pocket_count == other.pocket_count
    and @deck == other.deck
    and @retries == other.retries
    and @planned_jam == other.planned_jam
    and @phase is :playing(deal)
    and other.phase is :playing(alike)
    and deal.looks_like(alike)
    and every key in known { deal.agrees_on(alike, key) }
}

pub fn Machine.new(pocket_count: PocketCount) -> Machine { Machine { pocket_count } }

pub fn Machine.is_running(self) -> Bool { @phase is :running(_) }

// ## Between deals

fn Machine.check_between_deals(self) {
  match @phase {
    :idle(_) | :mismatch(_, _) => {}
    :running(_) => fail Refusal.busy
    :jammed(_, _) => fail Refusal.jammed
    :playing(_) => fail Refusal.in_play
  }
}

// The hopper can be reached only between deals.
fn Machine.hopper(self) -> List<Card> {
  @check_between_deals()
  :idle(hopper) | :mismatch(hopper, _) = @phase else never
  hopper
}

// Adds cards to the hopper, to be fed after those that are already there.
pub fn Machine.load(edit self, stack: [Card]) {
  claim succeeds
    == ((old self).is_between_deals() and (old self).held().size + stack.size <= max_cards)
  claim @held() == if succeeds { (old self).held() + stack } else { (old self).held() }

  hopper = @hopper()
  if hopper.size + stack.size > max_cards { fail Refusal.too_many_cards }
  @phase = :idle(hopper + stack)
}

// Picks the named cards out of the hopper.
pub fn Machine.remove(edit self, unwanted: [Card]) {
  claim succeeds
    == ((old self).is_between_deals()
      and every card: Card { unwanted.count_of(card) <= (old self).held().count_of(card) })
  claim if succeeds { is_permutation(@held() + unwanted, (old self).held()) }

  hopper = @hopper()
  if not cards.includes(hopper, unwanted) { fail Refusal.not_in_hopper }
  @phase = :idle(cards.without(hopper, unwanted))
}

pub fn Machine.unload(edit self) {
  claim succeeds == (old self).is_between_deals()
  claim if succeeds { @held().is_empty() }

  @check_between_deals()
  @phase = :idle([])
}

pub fn Machine.declare(edit self, deck: [Card]) {
  require not deck.is_empty()
  claim succeeds == (old self).is_between_deals()
  claim @deck == if succeeds { deck } else { old @deck }

  @phase = :idle(@hopper())  // A report of a mismatch was about the old deck.
  @deck = copy deck
}

// ## Dealing

pub fn Machine.start(edit self, request: Request) {
  claim succeeds == ((old self).is_between_deals() and request.fits(@deck))
  claim if succeeds {
    @phase is :running(run) and run.request == request and run.is_reading()
  }

  claim if succeeds and is_permutation(@held(), @deck) { @will_deal_in(@moves_per_deal()) }

  hopper = @hopper()
  request.check_fits(@deck)
  @phase = :running(Run(hopper, @deck, request, @pocket_count))
  @retries = 0
}

// Moves one card, if the machine is running.
pub fn Machine.tick(edit self) {
  claim never panics except [count_retry]

  // **Order.** A run keeps its request to the end, and then deals what was asked for.
  claim if old @phase is :running(before) {
    match @phase {
      :running(run) | :jammed(run, _) => run.request == before.request
      :playing(deal) => before.request.named.is_prefix_of(deal.dealt())
        and deal.hand_sizes == before.request.hand_sizes
        and deal.is_opened == before.request.is_opened
        and deal.dealt() == before.held()
      :mismatch(_, _) => not is_permutation(before.held(), @deck)
      :idle(_) => false
    }
  }

  // **A complete deck gets dealt.** Each tick brings play one move nearer, unless a jam is due.
  // That jam happens only once, and a soft one doesn't set the deal back.
  claim if old @phase is :running(before) and is_permutation(before.held(), @deck) {
    if old @planned_jam is some(jam) and jam.after == 0 {
      @planned_jam is none and match jam.kind {
        :soft => @phase == old @phase
        :hard => @phase is :jammed(_, _)
      }
    } else if before.feeds_left() > 1 {
      @will_deal_in(before.feeds_left() - 1)
    } else {
      @phase is :playing(_)
    }
  }

  if edit @phase is :running(run) {
    if run.next_card() is some(card) and count_down(edit @planned_jam) is some(kind) {
      match kind {
        :soft => count_retry(edit @retries)
        :hard => @phase = :jammed(run, card)
      }

      return
    }

    match run.feed() {
      :unfinished => {}
      :mismatch(report) => @phase = :mismatch(run.gather(), report)
      :dealt(deal) => @phase = :playing(deal)
    }
  }
}

// Gives up a deal that's under way. It can't end a game, in case it arrives a moment too late.
pub fn Machine.stop(edit self) {
  claim succeeds == (old @phase is :running(_))
  claim if succeeds { @phase is :idle(_) }

  if @phase is :jammed(_, _) { fail Refusal.jammed }
  :running(run) = @phase else fail Refusal.not_dealing
  @phase = :idle(run.gather())
}

// ## Jams

pub fn Machine.plan_jam(edit self, jam: PlannedJam?) { @planned_jam = jam }

// Returns the kind of jam if it's due now, and otherwise brings it one card closer.
fn count_down(edit planned: PlannedJam?) -> JamKind? {
  edit jam = planned else return none
  if jam.after == 0 { return planned.take()?.kind }
  jam.after -= 1
  none
}

// This could overflow only after 2^56 soft jams in one deal.
fn count_retry(edit retries: Size) { retries += 1 }

// A person has had their hands in the machine, and may have seen, moved or dropped a card. So the
// deal begins again from the reading, and whatever is left to chance is shuffled afresh.
pub fn Machine.clear_jam(edit self) {
  claim succeeds == (old @phase is :jammed(_, _))
  claim if succeeds and is_permutation(@held(), @deck) { @will_deal_in(@moves_per_deal()) }
  claim if old @phase is :jammed(before, _) {
    @phase is :running(run) and run.request == before.request and run.is_reading()
  }

  :jammed(run, _) = @phase else fail Refusal.not_jammed
  @phase = :running(Run(run.gather(), @deck, run.request, @pocket_count))
}

// The same, but the stuck card doesn't go back in. The machine finds that out only by reading.
pub fn Machine.clear_jam_and_lose_card(edit self) {
  // It loses one copy of the stuck card, and no other.
  claim if old @phase is :jammed(_, stuck) { is_permutation(@held() + [stuck], (old self).held()) }

  claim succeeds == (old @phase is :jammed(_, _))
  claim if succeeds and is_permutation(@held(), @deck) { @will_deal_in(@moves_per_deal()) }
  claim if old @phase is :jammed(before, _) {
    @phase is :running(run) and run.request == before.request and run.is_reading()
  }

  :jammed(run, stuck) = @phase else fail Refusal.not_jammed
  @phase = :running(Run(cards.without(run.gather(), [stuck]), @deck, run.request, @pocket_count))
}

// ## During play

pub fn Machine.take_hand(edit self, seat: Size, key: PickupKey) -> List<Card> {
  claim succeeds == (old @phase is :playing(before) and before.may_take(seat, key))
  claim if succeeds and old @phase is :playing(before) {
    @phase is :playing(deal)
      and deal.is_after_taking(before, seat, key)
      and result == before.hand(seat)
  }

  if edit @phase is :playing(deal) { deal.take_hand(seat, key) } else { fail Refusal.not_in_play }
}

pub fn Machine.draw(edit self, seat: Size?, key: PickupKey) -> Card? {
  claim succeeds == (old @phase is :playing(before) and before.may_draw(seat, key))
  claim if succeeds and old @phase is :playing(before) {
    @phase is :playing(deal)
      and deal.is_after_drawing(before, seat, key)
      and deal.drawn_by(key) == result
  }

  if edit @phase is :playing(deal) { deal.draw(seat, key) } else { fail Refusal.not_in_play }
}

// The players put all of the cards back in the hopper. They go in the deck's order and not as they
// were dealt, or losing the nth card in a jam would show who had held it.
pub fn Machine.end_play(edit self) {
  claim succeeds == (old @phase is :playing(_))
  claim if succeeds { @phase is :idle(hopper) and hopper == @deck }

  if @phase is not :playing(_) { fail Refusal.not_in_play }
  @phase = :idle(@deck)
}
