# Notes

## Open questions
SPEC.md is a brief, so these were decided here. The owner may want them otherwise.
- **Who may take a hand?** There's no sign-in. As at a real table, whoever asks first gets it, nobody else can see it afterwards, and the status shows that it's gone.
- **Should a game outlast a restart?** It doesn't. The server simulates one machine, in memory, and starts empty.
- **What if a teaching deal names only some of the cards?** The rest are shuffled, and go under the named part of the draw pile.
- **Is a teaching deal secret before play?** Not entirely. After `JAM HARD` and `CLEAR LOST`, the mismatch names the lost card, and where it jammed shows its place in the deal. That ends the deal, so a caller learns one card each time that the same `TEACH` is sent. To hide it, `CLEAR LOST` could lose a card at random, but then a remote's builder couldn't choose which goes missing.
- **Should a request say which game it's for?** It doesn't. Any caller can `STOP` or `END`, and a request that's repeated after the next game has begun acts on that game. So a late `END` ends it, and a late `TAKE` takes a hand from it. The alternative is a game number in the status, which those requests would have to quote.

## Rules that must always hold
1. Nobody gets a hand until the cards are exactly the declared deck, counting duplicates.
2. A prepared deal comes out in the order that was asked for, whatever order went in.
3. During play, the status never gives away a card, and nor does a refusal.
4. The machine never loses or doubles a card, even when it jams.
5. A complete deck always gets dealt, once any jam is cleared.
6. Nobody else sees the cards that I took, even after the game, and asking again doesn't give me different ones.
7. A shuffle is fair, however the cards were stacked.
8. Only `END` ends a game, and the next one begins with nothing taken or drawn.

## Other rules
- The number of passes depends only on the size of the deck and the number of pockets, so that it gives nothing away.
- Only one jam is planned at a time, and a new `JAM` replaces it. It waits through later deals until enough cards have moved.
- `retries` counts from the `SHUFFLE` or `TEACH`, and carries on through a `CLEAR`.
- A jammed machine refuses `STOP` until it has been cleared.
- A deal from an empty hopper ends as a mismatch with every card missing.
- A mismatch stays in the status until the hopper or the deck is changed, or another deal starts.
- Keys are forgotten at `END`.
- After `END`, or a `STOP` or `CLEAR` once sorting has begun, the cards go back in the order of the declared deck, so that the hopper doesn't show the deal.
- A blank line counts as an unknown command.
- A connection is closed after four silent hours, or if one line takes 30 seconds to arrive. The machine carries on without it.
- A shutdown abandons the deal, and answers the requests that have arrived. Each `WAIT` gets the status as it stands.
