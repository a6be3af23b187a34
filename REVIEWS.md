# Reviews

## 2027-01-07, at b714dbe
No bug was found.

### For the owner to decide
README.md or NOTES.md names each of these gaps, and each was seen in the built server.

1. **Should wrong keys be limited, or longer keys asked for?** After `TAKE 1 mabel-4f9c21`, the key in README.md's examples, a second caller counted up from `TAKE 1 mabel-000000`. It had her hand in 5 seconds, at a million guesses a second over loopback, and the status showed nothing. That caller knew the key's form, but not its six hex digits. README.md says to trust every caller, but a remote that copies its example doesn't keep rule 6, "Nobody else sees the cards that I took".
2. **Should `LEFT` be exact, or hide the bottom card?** This is the open question in NOTES.md. With the deck `AS KS 9C 7D 2C 3H 3D` and `TEACH AS / KS PILE 3H 9C 7D 2C 3D OPEN`, `LEFT` says 2, and then three draws are accepted, which give `7D`, `2C` and `-`. By the ticket's wording it would say 3. It was one too low in 36 of 1,000 `PLAY` games, and never too high. The extra draw gives no card, but does lay out a red three for a player who expected no turn.
3. **Should a draw's key be refused for a different seat?** `DRAW 1 draw-0001` and then, from another remote, `DRAW 2 draw-0001` both gave `OK cards QS`, and the pile went down by one. So two remotes that number their keys show two players the same card, with no warning. Random keys, which README.md asks for, avoid it.

The gaps that the owner has already accepted behave as NOTES.md says. A stranger can draw the whole pile for any seat, and `END` the game. `CLEAR LOST` shows one chosen card of a lesson. A `DRAW` that's repeated in the next game takes a new card, and a restart loses the game.

### What was tried
- **Whole games.** 1,500 teaching deals were compared with a model written for this review, with 2 to 16 pockets and 1 to 1,000 cards. They had duplicates, wrong stacks, openings with too few cards, and soft and hard jams at the first card, the last and the end of the reading. Every reply agreed.
- **Shuffles.** 1,000 `PLAY` games were drawn to the end. Each accounted for all 108 cards, and gave out no red three. 12,000 shuffles of four cards gave the 24 orders evenly (chi-square 22, with 23 degrees of freedom).
- **Several remotes.** Sixteen raced to start a deal, take one hand and draw, and then sent 48,000 mixed commands at once.
- **Odd input.** Huge and malformed numbers, misplaced `/`, `PILE` and `OPEN`, keys with accents or a zero byte, bad UTF-8, lines of 8,192 and 8,193 bytes, an HTTP request, a line cut short and a half-closed connection.
- **Time.** A deal at the default speed, a `WAIT` that runs its full minute, a stalled line, and a shutdown with requests waiting. A rough timing of `LEFT` showed no sign of where the red threes were.
- **What's called proved.** In a scratch copy, `LEFT` printed one too many, `TAKE` printed the hand backwards, `TABLE` gave threes to the wrong seats, and a mismatch swapped `missing` with `extra`. All 166 claims were still proved. So what a reply prints is only tested, and not just its wording.

## 2027-01-07, at 5107c76
No bug was found. This second review looked where the one above didn't, and that one's three questions are still open.

### For the owner to decide
1. **Should a remote be told when its deal has been replaced by another?** One remote sent `PLAY 4` and `WAIT`. A tenth of a second later, a second sent `STOP` and a `TEACH … OPEN` of four 11-card hands, in one write. The first one's `WAIT` wasn't answered at the `STOP`, as it is when `STOP` comes alone. It got `OK playing hands=11,11,11,11 waiting=1,2,3,4 pile=63` after the usual 13 seconds, and its `TAKE 1`, with a long random key, gave just the hand that the second had chosen. So a caller can choose and know every hand of what the table takes for a fair shuffle, and neither the reply nor the log shows it. It isn't counted as a bug, since the owner has accepted that there's no sign-in or game number, and that any caller can `STOP`. But NOTES.md doesn't say that this gets round rules 6 and 7, and longer keys wouldn't help.

### What was tried
- **Jams.** An opened lesson was jammed at each of its 648 moves, with `CLEAR LOST` pressed twice. Each jam came at the planned card, and no hand was released. Loading the card that was named then gave the right hand and table. Losing a spare card during the reading let the deal go on.
- **Shuffles of the real deck.** 20,000 canasta shuffles, each after a hard jam at a random move, put each card in each place evenly (chi-square 5,584, with 5,564 degrees of freedom). The first deals of 100 fresh servers all differed.
- **How long a reply takes,** which the proof of secrecy leaves out. Each case had at least 200 paired runs of 40,000 requests over loopback. `LEFT` and `STATUS` showed no sign of whether the jokers or black threes were in a hand, nor `LEFT` of red threes on top of the pile. A refused `TAKE` showed no sign of whether 1, 4, 7, 8, 16 or 31 bytes of a 32-byte key were right.
- **Busy remotes.** A deal still took 13 seconds while others flooded the server with requests or never read their replies, and with 5,000 remotes waiting for it. Memory stayed at 3 MB over 20,000 games. The longest deal, of 1,000 cards through two pockets at the default speed, took its expected four minutes, over five `WAIT`s.
- **Slow remotes.** A first request after 75 silent seconds, a line split across a 45-second `WAIT`, and a server that was paused for 40 seconds in a deal were all served. Remotes that hang up during a `WAIT` keep their places for up to a minute, and can fill a server that has few.
- **Closing.** With 15 MB or more queued behind a blank line or in one that was too long, the earlier reply and the refusal both arrived, and no later command ran.
- **Text that resembles something else.** Keys that look like a seat or a path work. A connection whose first line is `TAKE 1 HTTP/1.1` is closed with no reply, which is the server library's guard against web pages, and no random key would meet it.
- **Options and examples.** `--card-time` from `0` to `2000000h`, values that have to be refused, and both of README.md's sessions, word for word.
