import ./card_codes { cards_from }
import ./refusal { Refusal }

fn outcome_of(stack: Str, deck: Str, request: Request = Request.shuffle(1, 1)) -> Outcome {
  // A run needs these, and `--coverage` calls this helper with inputs of its own.
  if cards_from(deck).is_empty() { fail Refusal.bad_arguments }
  request.check_fits(cards_from(deck))

  var run = Run(cards_from(stack), cards_from(deck), request, 2)
  loop {
    outcome = run.feed()
    if outcome is not :unfinished { return outcome }
  }
}

fn mismatch(missing: Str, extra: Str) -> Outcome {
  :mismatch(Mismatch { missing: cards_from(missing), extra: cards_from(extra) })
}

expect outcome_of("AS KH", "AS KH JK") == mismatch("JK", "")
expect outcome_of("AS JK KH JK", "AS KH") == mismatch("", "JK JK")
expect outcome_of("", "AS AS") == mismatch("AS AS", "")

// These have the same size and the same kinds of card, and only the duplicates differ.
expect outcome_of("AS AS KH", "AS KH KH") == mismatch("KH", "AS")

test "the named cards come out in order" {
  request = Request { hand_sizes: [1, 2], named: cards_from("KH JK AS AS") }
  outcome = outcome_of(each("AS AS KH JK", "JK AS KH AS", "KH JK AS AS"), "AS*2 KH JK", request)
  :dealt(dealt) = outcome else panic("the deck wasn't dealt")
  var deal = copy dealt
  hands = deal.take_hand(0, "mabel-key") + deal.take_hand(1, "walter-key")
  expect hands + [deal.draw(none, "first-key") else panic("no card was drawn")] == request.named
  expect deal.pile_size() == 0
}

test "progress counts every card of every pass" {
  var run = Run(cards.canasta, cards.canasta, Request.shuffle(4, 11), 4)
  for pass in 1..=6 {
    activity: Activity = if pass == 1 {
      :reading
    } else if pass == 6 {
      :delivering
    } else {
      :sorting
    }

    for fed in 0..108 {
      expect run.progress() == Progress { activity, pass, passes: 6, fed, of: 108 }
      expect (run.feed() is :dealt(_)) == (pass == 6 and fed == 107)
    }
  }
}
