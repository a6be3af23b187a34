# Reviews

## 2027-01-07, at b714dbe
No bug was found.

### For the owner to decide
README.md or NOTES.md names each of these gaps, and each was seen in the built server.

1. **Should wrong keys be limited, or longer keys asked for?** After `TAKE 1 mabel-4f9c21`, the key in README.md's examples, a second caller counted up from `TAKE 1 mabel-000000`. It had her hand in 5 seconds, at a million guesses a second over loopback, and the status showed nothing. That caller knew the key's form, but not its six hex digits. README.md says to trust every caller, but a remote that copies its example doesn't keep rule 6, "Nobody else sees the cards that I took".
2. **Should `LEFT` be exact, or hide the bottom card?** This is the open question in NOTES.md. With the deck `AS KS 9C 7D 2C 3H 3D` and `TEACH AS / KS PILE 3H 9C 7D 2C 3D OPEN`, `LEFT` says 2, and then three draws are accepted, which give `7D`, `2C` and `-`. By the ticket's wording it would say 3. It was one too low in 36 of 1,000 `PLAY` games, and never too high. The extra draw gives no card, but does lay out a red three for a player who expected no turn.
3. **Should a draw's key be refused for a different seat?** `DRAW 1 draw-0001` and then, from another remote, `DRAW 2 draw-0001` both gave `OK cards QS`, and the pile went down by one. So two remotes that number their keys show two players the same card, with no warning. Random keys, which README.md asks for, avoid it.

The gaps that the owner has already accepted behave as NOTES.md says. A stranger can draw the whole pile for any seat, and `END` the game. `CLEAR LOST` shows one chosen card of a lesson. A `DRAW` that's repeated in the next game takes a new card, and a restart loses the game.

### What was tried
- **Whole games.** 1,500 teaching deals were compared with a model written for this review, with 2 to 16 pockets and 1 to 1,000 cards. They had duplicates, wrong stacks, openings with too few cards, and soft and hard jams at the first card, the last and the end of the reading. Every reply agreed.
- **Shuffles.** 1,000 `PLAY` games were drawn to the end. Each accounted for all 108 cards, and gave out no red three. 12,000 shuffles of four cards gave the 24 orders evenly (chi-square 22, with 23 degrees of freedom).
- **Several remotes.** Sixteen raced to start a deal, take one hand and draw, and then sent 48,000 mixed commands at once.
- **Odd input.** Huge and malformed numbers, misplaced `/`, `PILE` and `OPEN`, keys with accents or a zero byte, bad UTF-8, lines of 8,192 and 8,193 bytes, an HTTP request, a line cut short and a half-closed connection.
- **Time.** A deal at the default speed, a `WAIT` that runs its full minute, a stalled line, and a shutdown with requests waiting. A rough timing of `LEFT` showed no sign of where the red threes were.
- **What's called proved.** In a scratch copy, `LEFT` printed one too many, `TAKE` printed the hand backwards, `TABLE` gave threes to the wrong seats, and a mismatch swapped `missing` with `extra`. All 166 claims were still proved. So what a reply prints is only tested, and not just its wording.
