# Card dealing machine

This is a TCP server that simulates a tabletop card dealer. The dealer is for residents with stiff hands who still want their weekly canasta, a rummy game played with two packs and jokers. The server is for whoever builds their large-button remote, so that it can be tried without the machine.

The machine reads each card of a stack, checks them against the declared deck, sorts them through a few pockets, and delivers shuffled or prepared hands and a draw pile. It can also open a canasta hand, by turning up a card and replacing the red threes.

## Dealing a game of canasta
Build the server and start it.

    stet build
    tmp/main --listen 127.0.0.1:7000

In another terminal, connect with `nc 127.0.0.1 7000`, and type the lines that follow `>`. They load the cards, deal to four players, and wait about 13 seconds for the hands. The first player then looks at the table, picks up a hand, draws a card and asks how many draws are left. `END` puts the cards back in the hopper.

    > LOAD CANASTA
    OK idle hopper=108 deck=108
    > PLAY 4
    OK reading pass=1/6 fed=0/108 retries=0
    > WAIT
    OK playing hands=11,11,11,11 waiting=1,2,3,4 pile=63
    > TABLE
    OK table up=QC frozen=no threes=-/-/-/-
    > TAKE 1 f17459a8e107e8cd52798b2412d8a7a5
    OK cards JK 4H AD AH 8H 3S QC JK 5S 6S 4C
    > DRAW 1 d17a3fc6c914aa294288ffc71251cc07
    OK cards 7S
    > LEFT
    OK left draws=58
    > END
    OK idle hopper=108 deck=108

The replies to `TABLE`, `TAKE`, `DRAW` and `LEFT` will differ with the shuffle, and so will `pile` in the reply to `WAIT`. The rest will be as shown.

The long word in a `TAKE` or a `DRAW` is a key, which shows those cards again to whoever knows it. These ones work for a trial, but a real remote has to make its own (see **Keys** below).

## A missing card, a jam and a prepared deal
This carries on from the game above, and every reply will be as shown. The machine notices that a queen is missing. Then it jams during a teaching deal, and still delivers the hands that were asked for.

    > REMOVE QS
    OK idle hopper=107 deck=108
    > SHUFFLE 4 11
    OK reading pass=1/6 fed=0/107 retries=0
    > WAIT
    OK mismatch hopper=107 deck=108 missing=QS extra=-
    > LOAD QS
    OK idle hopper=108 deck=108
    > JAM HARD 150
    OK idle hopper=108 deck=108
    > TEACH KH KH JK / 7C 7D 2S PILE 3H
    OK reading pass=1/6 fed=0/108 retries=0
    > WAIT
    OK jammed pass=2/6 fed=42/108 retries=0
    > CLEAR
    OK reading pass=1/6 fed=0/108 retries=0
    > WAIT
    OK playing hands=3,3 waiting=1,2 pile=102
    > TAKE 1 be20cf8032ad3dc094bf1f97414ddfcb
    OK cards KH KH JK
    > DRAW e6c92659c10b1bf74cf260b4ff549dcd
    OK cards 3H
    > STATUS
    OK playing hands=3,3 waiting=2 pile=101
    > END
    OK idle hopper=108 deck=108

## Running the server
`--pockets` sets the number of sorting pockets (2 to 16, and 4 by default). `--card-time` sets how long one card takes to move. The default is `20ms`, and `0s` makes a deal immediate.

All connections share one machine, which starts empty and isn't saved. There's no sign-in or encryption, and whoever asks first gets a hand, so listen only where you trust every caller.

## The protocol
A request is one line of words in UTF-8, of up to 8,192 bytes, and gets one line in reply. Only keys are case-sensitive.

A card is a rank (`A`, `2` to `10`, `J`, `Q`, `K`) and a suit (`C`, `D`, `H`, `S`), or `JK` for a joker. In a list of cards, `PACK` is the 52 without jokers, `CANASTA` is two packs and four jokers, and `*n` repeats any of these, as in `PACK*2 JK*4`. The hopper and the deck each hold up to 1,000 cards.

| Request | When | What it does |
|-|-|-|
| `STATUS` | any time | Replies with the status. |
| `WAIT` | any time | Replies when the machine next halts, or after a minute. If it's at rest, the reply comes at once. |
| `DECK cards` | between deals | Declares the proper deck, which is `CANASTA` at first. |
| `LOAD cards` | between deals | Adds cards to the hopper, to be fed in that order. |
| `REMOVE cards` | between deals | Takes those cards out of the hopper. |
| `UNLOAD` | between deals | Empties the hopper. |
| `SHUFFLE seats size [OPEN]` | between deals | Starts a random deal of `size` cards to each seat. |
| `TEACH cards / cards … [PILE cards] [OPEN]` | between deals | Starts a deal of exactly those hands, with those cards on top of the pile. The rest are shuffled under them. |
| `PLAY seats` | between deals | Means `SHUFFLE seats size OPEN`, with 15 cards each for two seats, 13 for three and 11 for four. |
| `STOP` | while moving cards | Gives up the deal, and puts the cards back in the hopper. |
| `CLEAR` | when jammed | Puts the stuck card back. The deal begins again from the reading, with a new shuffle. |
| `TAKE seat key` | in play | Picks up that seat's hand. Seats count from 1. |
| `DRAW [seat] key` | in play | Picks up the top card of the pile. The seat has to be one that was dealt, and an opened game needs it. |
| `TABLE` | in play | Shows the face-up cards. |
| `LEFT` | in play | Says how many draws are left. |
| `END` | in play | Ends the game, and puts every card back in the hopper. |

**Waiting.** A `WAIT` that finds the machine moving cards gets the status at the moment when it next halts, whatever any remote sends afterwards. A halt is a `STOP`, a hard jam, a mismatch or a finished deal, but not a soft jam. Every remote that was waiting gets the same reply. The machine may have moved on by the time that arrives, and `STATUS` says where it is now. A `WAIT` that runs its minute or meets a shutdown gets the status as it stands.

There's no game number, so a remote that wasn't waiting at the halt isn't told of it. That includes one that's between its `SHUFFLE` and its `WAIT`, or between two `WAIT`s. Any caller can `STOP` or `END`, and then `TEACH`. So a caller can replace a shuffle with hands that it has chosen, and the status looks the same for both.

**Keys.** The remote makes up a key for each hand and for each draw. **Make each key from 16 fresh bytes of the system's secure random numbers, written as 32 hex digits.** Don't copy the keys in these examples. The machine can't tell whether a key is random, so it accepts any word of 8 to 64 bytes, with no limit on guesses. A short key can be guessed in seconds, and whoever guesses it sees your cards.

Until `END`, the same key shows the same cards again and takes no more, so it's safe to repeat a `TAKE` or a `DRAW` after a lost reply or a double press. A repeated `LOAD` or `REMOVE` acts again.

Once a key has drawn for a named seat, a `DRAW` with that key for a different seat is refused with `key_in_use`, even if it drew no card or the pile is now empty. `seat_needed` and `no_such_seat` come first. In a game that wasn't opened, a repeat that names no seat gets the same card, and a draw that was first made without a seat belongs to none, so a repeat may name any that was dealt. The keys of `TAKE` and of `DRAW` don't affect each other.

**Opened games.** With `OPEN`, the cards are delivered as usual, and `TEACH` names them as delivered. Then, at once and before any hand can be taken:
1. The pile's top card is turned up. While the last one turned is a joker, a two or a red three (`3D` or `3H`), another is turned onto it, and that freezes the discard pile.
2. Seat by seat, and through each hand from its first card, each red three is laid face up for that seat. The pile's top card takes its place, and is laid out and replaced too if it's a red three.

So that this never runs out of cards, the deal is refused with `deck_too_small` unless the hands leave more cards than the deck has jokers, twos and red threes together.

A draw lays out any red threes on top of the pile for its seat, and gives the card under them. If there's none, the reply is `OK cards -`. A draw without a seat is refused with `seat_needed`.

    > TEACH KH 3H 7C / 3D 9S 3D PILE JK 3H 8D 4C 5C 6C QS OPEN
    OK reading pass=1/6 fed=0/108 retries=0
    > WAIT
    OK playing hands=3,3 waiting=1,2 pile=96
    > TABLE
    OK table up=JK,3H,8D frozen=yes threes=3H/3D,3D
    > TAKE 1 cb1feac80dedf665954f8725ea1145f9
    OK cards KH 4C 7C
    > DRAW 1 bf1d8808e58a44a4dbb6af3e1c05d033
    OK cards QS

`up` lists the cards in the order turned. `threes` gives each seat's in the order laid out, with `/` between seats. The machine doesn't follow discards or melds, so `up` and `frozen` stay as they were at the opening. A game that wasn't opened has nothing face up.

**Draws left.** `LEFT` replies as in `OK left draws=5`, and with `draws=0` for an empty pile. It counts one draw for each card in the pile, apart from the red threes of an opened game. If only red threes remain, it counts the one draw that lays them out. It doesn't count that draw any sooner, since that would give away the bottom card. So when an opened pile ends on a red three, there's one more draw than `LEFT` first said, and the count goes 2, 1, 1, 0.

**Causing trouble.** These let you try a remote against a machine that goes wrong.

| Request | What it does |
|-|-|
| `JAM SOFT n` | A card catches after `n` more have moved. The machine backs it out, tries again, and counts that in `retries`. |
| `JAM HARD n` | The same, but the machine stops until it gets `CLEAR`. |
| `JAM OFF` | Calls off the planned jam. |
| `CLEAR LOST` | Clears a jam without putting the stuck card back. |

**Replies.** `TAKE` and `DRAW` reply with `OK cards …`, `TABLE` with `OK table …`, and `LEFT` with `OK left …`. The others reply with `OK` and the status, which is one of these. An empty list is `-`.

| Status | Meaning |
|-|-|
| `idle hopper=108 deck=108` | It's between deals. |
| `mismatch hopper=107 deck=108 missing=QS,JK*2 extra=2C*2` | It's between deals, since the stack wasn't the deck. Put that right, and ask again. |
| `reading pass=1/6 fed=40/108 retries=0` | It's moving cards. The later passes are `sorting`, and the last is `delivering`. |
| `jammed pass=2/6 fed=42/108 retries=0` | A card is stuck. |
| `playing hands=11,11 waiting=2 pile=86` | The hands are out. It gives their sizes, the seats that haven't taken theirs, and the cards still face down in the pile. |

A refusal is `ERR name sentence`, and changes nothing. The sentence is for the remote to show, and [src/refusal.stet](src/refusal.stet) lists them all. The connection is closed after `unknown_command`, `line_too_long` and `server_full`.

## What's proved, and what's only tested
`stet prove` checks the proofs, and `stet test --scripts` runs the tests.

The proofs hold for every deck, stack and number of pockets. They're about what the machine does with a command, and the cards and numbers that it works out. The way to and from the machine is only tested, for every rule below. That means that a line is read as the command that it spells, that this command is the one carried out, and that a reply is sent with the right cards and numbers, in the right order and words. Secrecy alone is also proved of the printed reply.

Timing, several remotes at once, a full server, a port that's taken and shutting down are only tested too.

### Commands
**Proved:** A command is accepted whenever the machine's state and cards allow it. Otherwise it's refused, and changes nothing. Only `DECK` changes the deck, and only `JAM` plans a jam.

**Only tested:** The right refusal is given, `PLAY` deals hands of the right size, and a jam comes at the planned card.

### The stack has to be the deck
**Proved:** No hand or card is given out until the stack is exactly the declared deck, counting duplicates. The exact deck is never reported as a mismatch.

**Only tested:** A wrong stack ends in a mismatch and doesn't run for ever, and the status lists the right cards as missing and extra.

### A complete deck gets dealt
**Proved:** Between deals, a request that fits the deck is accepted. If the stack is the deck, it's dealt in a fixed number of passes, counted from the start or the last `CLEAR`. That supposes that the motor keeps running, the system supplies random numbers, a hard jam gets a plain `CLEAR`, and nobody stops the deal or keeps planning jams.

**Only tested:** The motor runs whenever there's a deal.

### Prepared deals
**Proved:** A prepared deal delivers each seat its hand, and the pile its top cards, in the order that was asked for, whatever order went in. Without `OPEN`, that's how they're picked up.

### Fair shuffles
**Proved:** The shuffle makes every order of the unnamed cards equally likely, if the system's random numbers are fair. It shuffles the declared deck, so the way that the cards were loaded makes no difference. The order is chosen once every card has been read, and the passes deliver just that order. `CLEAR` begins again from the reading.

**Only tested:** Those parts add up to a fair deal, from different stacks and after a jam at any card. That's tried with every sequence of random numbers for four cards.

### No card goes astray
**Proved:** `LOAD` and `REMOVE` add or take just the cards that they name, `UNLOAD` takes them all, and `CLEAR LOST` loses one copy of the stuck card. Nothing else loses or doubles a card. During play, every card of the deck is in exactly one place: a hand, a draw, face up or the pile.

### Openings and red threes
**Proved:** An opening never runs out of cards. It turns cards from the top of the pile as far as the first that doesn't freeze the discard pile. It lays out only red threes, and leaves every other card of a hand where it was delivered. In an opened game, no hand and no draw gives a red three. `TABLE` changes nothing.

**Only tested:** The red threes are `3D` and `3H`, and the cards that freeze the discard pile are those, the jokers and the twos. That's tried for every card. The opening replaces each red three with the right card, lays it out for the right seat and in the right order, and lays out no more than it has to. `TABLE` shows the right seats and the right `frozen`. For those, whole games are compared with a plain model of the rules.

### Picking up
**Proved:** A game begins with nothing taken or drawn, and only `END` ends it. A hand goes to the first key that asks for it and to no other. A new key draws the top card, once an opened game has laid out any red threes on top for that seat. That key never gets a different card, and moves nothing more. `TAKE` and `DRAW` pick up nothing else.

### One card, one seat
**Proved:** A card that was drawn for one seat is never given to a draw that names another, though a deck with duplicates may give the other seat a second copy. The key is refused for any other seat, and its own seat can repeat it until `END`. A draw that was first made without a seat belongs to none.

**Only tested:** The remote gets that refusal as `key_in_use`.

### Draws left
**Proved:** `LEFT` changes nothing. The machine's count never promises a draw that's then refused with `pile_empty`. It's the count described above, and is 0 just when the pile is empty. Each new draw, by any remote, takes one off it, unless it leaves only red threes in an opened game. Taking a hand, repeating a draw and a refused draw all leave it as it was.

**Only tested:** `LEFT` prints that count.

### Secrecy
**Proved:** During play, no reply or refusal gives away a face-down card or another remote's key. A caller sees only the cards that its own key picks up, and those that are face up. After `END`, the machine keeps no trace of the deal's order. After `STOP` or `CLEAR`, the hopper doesn't show that order either, apart from which card was lost.

**Only tested:** `STATUS` and `WAIT` send the same status line that's proved to give away no card. The progress of a deal says nothing about its order. That test leaves out `CLEAR LOST`, since the mismatch that follows names the lost card.

Neither covers how long a reply takes, or a caller who guesses a key. Nothing limits guesses, so make keys by the rule above.

### Waiting
**Proved:** When the machine halts, its status at that moment is kept for every remote that's waiting, and nothing but a halt does that. No later command or deal changes it, and nor does another remote's `WAIT`.

**Only tested:** A `WAIT` joins those remotes, wakes at its halt and sends what was kept for it, or else is answered after its minute or at a shutdown. Each kind of halt is tried with several remotes waiting, and random requests straight afterwards.

### No panics
**Proved:** Parsing a line, carrying out a command and moving a card never panic, short of running out of memory or having 2^56 soft jams in one deal.

**Only tested:** If a move did panic, the motor would log that, put the cards back and carry on.
