# Notes

## Open questions
None.

## Rules that must always hold
1. Nobody gets a hand until the cards are exactly the declared deck, counting duplicates.
2. A prepared deal is delivered in the order that was asked for, whatever order went in. Any opening comes after that.
3. During play, the status never gives away a card, and nor does a refusal. Nobody learns anything about a face-down card that isn't theirs, beyond what the rules and the face-up cards tell them.
4. The machine never loses or doubles a card, even when it jams.
5. A complete deck always gets dealt, once any jam is cleared.
6. Nobody else sees the cards that I took, even after the game, and asking again doesn't give me different ones.
7. A shuffle is fair, however the cards were stacked.
8. Only `END` ends a game, and the next one begins with nothing taken or drawn.
9. In an opened game, no hand and no draw ever gives me a red three.
10. During play, every card of the deck is in exactly one place: a hand, a draw, face up or the pile.
11. `LEFT` never promises a draw that the machine then refuses with `pile_empty`.
12. Asking how many draws are left changes nothing.
13. If I'm waiting for a deal, I'm told how that deal halted, and never about a later one.
14. A card that was drawn for one seat is never given to a draw that names another.

## Other rules
The owner has decided these seven.
- There's no sign-in. Whoever asks first gets a hand, nobody else can see it afterwards, and the status shows that it's gone.
- Nothing is saved. The server simulates one machine, in memory, and starts empty.
- The cards that a teaching deal doesn't name are shuffled, and go under the named part of the draw pile.
- A mismatch names a lost card. So after `JAM HARD` and `CLEAR LOST`, a caller learns one card of a teaching deal, and that deal ends.
- There's no game number. Any caller can `STOP` or `END`, and a request that's repeated after the next game has begun acts on that game. So a caller can replace a shuffle with hands that it has chosen, and only the remotes that were waiting hear of the stop.
- A seat that isn't a number from 1 to 1,000 is `bad_arguments`, for `DRAW` as for `TAKE`. Only those numbers can be `no_such_seat`.
- Hiding the bottom card comes before an exact count. So when an opened pile ends on a red three, `LEFT` is one too low until only red threes remain.

The rest were decided here.
- The number of passes depends only on the size of the deck and the number of pockets, so that it gives nothing away.
- Only one jam is planned at a time, and a new `JAM` replaces it. It waits through later deals until enough cards have moved.
- `retries` counts from the `SHUFFLE`, `TEACH` or `PLAY`, and carries on through a `CLEAR`.
- A jammed machine refuses `STOP` until it has been cleared.
- A deal from an empty hopper ends as a mismatch with every card missing.
- A mismatch stays in the status until the hopper or the deck is changed, or another deal starts.
- An opening may use up the whole pile, so that the first `DRAW` is `pile_empty`.
- A red three that's turned up stays among the upcards, and is laid out for nobody.
- In an opened game, `DRAW key` is `seat_needed` even if that key has drawn, or the pile is empty.
- Keys are forgotten at `END`.
- After `END`, or a `STOP` or `CLEAR` once sorting has begun, the cards go back in the order of the declared deck, so that the hopper doesn't show the deal.
- A blank line counts as an unknown command.
- A connection is closed after four silent hours, or if one line takes 30 seconds to arrive. The machine carries on without it.
- A shutdown abandons the deal, and answers the requests that have arrived. Each `WAIT` gets the status as it stands, unless its deal has already halted.
