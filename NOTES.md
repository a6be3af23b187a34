# Notes

## Open questions
SPEC.md is a brief, so these were decided here. The owner may want them otherwise.
- **Who may take a hand?** There's no sign-in. As at a real table, whoever asks first gets it, nobody else can see it afterwards, and the status shows that it's gone.
- **Should a game outlast a restart?** It doesn't. The server simulates one machine, in memory, and starts empty.
- **What if a teaching deal names only some of the cards?** The rest are shuffled, and go under the named part of the draw pile.

## Rules that must always hold
1. Nobody gets a hand until the cards are exactly the declared deck, counting duplicates.
2. A prepared deal comes out in the order that was asked for, whatever order went in.
3. During play, the status never gives away a card.
4. The machine never loses or doubles a card, even when it jams.
5. A complete deck always gets dealt, once any jam is cleared.
6. Nobody else sees the cards that I took, and asking again doesn't give me different ones.
7. A shuffle is fair, however the cards were stacked.
