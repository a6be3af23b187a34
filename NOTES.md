# Notes

## Open questions
None.

## Rules that must always hold
1. Nobody gets a hand until the cards are exactly the declared deck, counting duplicates.
2. A prepared deal is delivered in the order that was asked for, whatever order went in. Any opening comes after that.
3. No status, other reply or refusal tells anyone about a face-down card that isn't theirs, beyond what the rules and the face-up cards tell them. The cards that a player took stay secret even after the game.
4. The machine never loses or doubles a card, even when it jams. During play, every card of the deck is in exactly one place: a hand, a draw, face up or the pile.
5. A complete deck always gets dealt, once any jam is cleared.
6. A shuffle is fair, however the cards were stacked.
7. Only `END` ends a game, and the next one begins with nothing taken or drawn.
8. Cards stay with whoever picked them up. Asking again never gives different ones, and a card that was drawn for one seat is never given to a draw that names another.
9. In an opened game, no hand and no draw ever gives a red three.
10. `LEFT` changes nothing, and never promises a draw that the machine then refuses with `pile_empty`.
11. A remote that's waiting for a deal is told how that deal halted, and never about a later one.

## Other rules
These are the ones that neither SPEC.md nor README.md gives.

### Dealing
- The number of passes depends only on the size of the deck and the number of pockets, so that it gives nothing away.
- A deal from an empty hopper ends as a mismatch with every card missing.
- A mismatch stays in the status until the hopper or the deck is changed, or another deal starts.
- After `END`, or a `STOP` or `CLEAR` once sorting has begun, the cards go back in the order of the declared deck, so that the hopper doesn't show the deal.

### Jams
- Only one jam is planned at a time, and a new `JAM` replaces it. It waits through later deals until enough cards have moved.
- `retries` counts from the `SHUFFLE`, `TEACH` or `PLAY`, and carries on through a `CLEAR`.
- A jammed machine refuses `STOP` until it has been cleared.
- A mismatch names a lost card. So after `JAM HARD` and `CLEAR LOST`, a caller learns one card of a teaching deal, and that deal ends.

### Play
- A seat that isn't a number from 1 to 1,000 is `bad_arguments`, for `DRAW` as for `TAKE`. Only those numbers can be `no_such_seat`.
- Keys are forgotten at `END`, so a request that's repeated after the next game has begun acts on that game.
- An opening may use up the whole pile, so that the first `DRAW` is `pile_empty`.
- A red three that's turned up stays among the upcards, and is laid out for nobody.
- In an opened game, `seat_needed` comes before `pile_empty`.

### Connections
- A blank line counts as an unknown command.
- A connection is closed after four silent hours, or if one line takes 30 seconds to arrive. The machine carries on without it.
- A connection that begins like an HTTP request, as in `TAKE 1 HTTP/1.1`, is closed with no reply.
- A shutdown abandons the deal, and answers the requests that have arrived.
