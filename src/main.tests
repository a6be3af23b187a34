// These tests run the real main on a simulated network and clock.
import tasks
import server/scenarios { checkpoint, send_sigterm, wait, write_bytes }
import ./card_codes { sorted_codes }
import ./cards
import ./scenes/remote {
  begin_game, deal_canasta, next_reply, open_with_pile, pick_up, pick_up_all, queue, refusal_of,
  send, send_on, set_up, status_after, with_server,
}

with scenarios

test "remotes share one hopper, which can't be overfilled" {
  with_server(() => {
    expect send("STATUS") == "OK idle hopper=0 deck=108"
    expect send("load canasta") == "OK idle hopper=108 deck=108"
    expect refusal_of("LOAD JK*893") == "too_many_cards"
    expect send_on("other", "LOAD JK*892") == "OK idle hopper=1000 deck=108"
  })
}

test "a deck is declared, and cards are taken out all together or not at all" {
  with_server(() => {
    expect send("DECK PACK JK") == "OK idle hopper=0 deck=53"
    expect send("LOAD AS AS KH") == "OK idle hopper=3 deck=53"
    expect refusal_of("REMOVE AS KH KH") == "not_in_hopper"
    expect send("REMOVE AS") == "OK idle hopper=2 deck=53"
    expect send("UNLOAD") == "OK idle hopper=0 deck=53"
  })
}

test "a mistyped argument changes nothing, and the connection stays open" {
  with_server(() => {
    expect refusal_of("LOAD AS 1S") == "bad_card"
    expect refusal_of("LOAD") == "bad_arguments"
    expect refusal_of("STATUS now") == "bad_arguments"
    expect refusal_of("TABLE 1") == "bad_arguments"
    expect send("STATUS") == "OK idle hopper=0 deck=108"
  })
}

test "a line that isn't a command closes the connection, and the lines after it aren't run" {
  with_server(() => {
    reply = write_bytes("stranger", "HELLO\nLOAD AS\n", 1s)
    expect reply.bytes() == "ERR unknown_command That isn't a command.\n"
    expect reply.is_closed()
    expect send_on("long", "LOAD{" AS".repeat(3_000)}") == "ERR line_too_long The line is too long."
    expect send("STATUS") == "OK idle hopper=0 deck=108"
  })
}

test "a shuffle reads, sorts and delivers, and the hopper is shut meanwhile" {
  with_server(() => {
    set_up(["LOAD CANASTA"])
    expect send("SHUFFLE 4 11") == "OK reading pass=1/6 fed=0/108 retries=0"
    wait(3s)
    expect send("STATUS").starts_with("OK sorting pass=2/6 ")
    for request in ["LOAD AS", "REMOVE AS", "UNLOAD", "DECK PACK", "SHUFFLE 2 15"] {
      expect refusal_of(request) == "busy"
    }

    expect send("WAIT") == "OK playing hands=11,11,11,11 waiting=1,2,3,4 pile=64"
    expect refusal_of("STOP") == "not_dealing"
  })
}

test "a wrong stack is reported, and is dealt once it has been put right" {
  with_server(() => {
    set_up(["LOAD 7H CANASTA 2C 7H", "REMOVE JK QS JK"])
    expect status_after("SHUFFLE 2 15")
      == "OK mismatch hopper=108 deck=108 missing=QS,JK*2 extra=2C,7H*2"
    expect send("REMOVE 2C 7H*2") == "OK idle hopper=105 deck=108"
    set_up(["LOAD QS JK"])
    expect status_after("SHUFFLE 2 15") == "OK mismatch hopper=107 deck=108 missing=JK extra=-"
    set_up(["LOAD JK"])
    expect status_after("SHUFFLE 2 15") == "OK playing hands=15,15 waiting=1,2 pile=78"
  })
}

test "hands that the deck can't fill are refused at once" {
  with_server(() => {
    expect refusal_of("SHUFFLE 10 11") == "deck_too_small"
    for arguments in ["0 11", "4 0", "4", "4 -1", "4 99999999999999999999", "4 11 1"] {
      expect refusal_of("SHUFFLE {arguments}") == "bad_arguments"
    }
  })
}

test "when two remotes ask for a deal at once, only one starts" {
  with_server(() => {
    set_up(["LOAD CANASTA"])
    replies =
      simulate(only: [], () => tasks.map(["ann", "bob"], name => send_on(name, "SHUFFLE 4 11")))
    expect replies.sorted()
      == ["ERR busy The machine is dealing.", "OK reading pass=1/6 fed=0/108 retries=0"]
  })
}

test "a game gives out the whole deck, and the next one is shuffled afresh" {
  with_server(() => {
    deal_canasta()
    first = pick_up_all(4, 64)
    expect first.sorted() == sorted_codes(cards.canasta)
    expect send("STATUS") == "OK playing hands=11,11,11,11 waiting=- pile=0"
    expect refusal_of("DRAW one-too-many") == "pile_empty"

    expect send("END") == "OK idle hopper=108 deck=108"
    begin_game("SHUFFLE 4 11")
    expect pick_up_all(4, 64) != first
  })
}

test "nothing can be picked up before the deal is complete, or after a mismatch" {
  with_server(() => {
    for step in ["LOAD CANASTA AS", "SHUFFLE 4 11", "WAIT", "REMOVE AS", "SHUFFLE 4 11"] {
      set_up([step])
      for request in ["TAKE 1 mabel-key", "DRAW mabel-key", "TABLE", "LEFT", "END"] {
        expect refusal_of(request) == "not_in_play"
      }
    }

    wait(11s)
    expect send("STATUS").starts_with("OK delivering pass=6/6 ")
    expect refusal_of("TAKE 1 mabel-key") == "not_in_play"
  })
}

test "when two seats draw at once, the red threes go to the one that was first" {
  with_server(() => {
    deck = "AS KS 9C 3D 3H 4C 5C"
    set_up(["DECK {deck}", "LOAD {deck}"])
    begin_game("TEACH AS / KS PILE 9C 3D 3H 4C 5C OPEN")
    draws = simulate(only: [], () => {
      tasks.map(["1", "2"], seat => send_on(seat, "DRAW {seat} draw-key-{seat}"))
    })

    expect draws.sorted() == ["OK cards 4C", "OK cards 5C"]
    threes = if draws[0] == "OK cards 4C" { "3D,3H/-" } else { "-/3D,3H" }
    expect send("TABLE") == "OK table up=9C frozen=no threes={threes}"
  })
}

test "a teaching deal comes out as it was written, however the cards were loaded" {
  with_server(() => {
    set_up(["LOAD {each("CANASTA", "JK*2 PACK JK PACK JK")}"])
    expect status_after("TEACH KH KH JK 3D / 2C as*2 / KS pile 3D JK")
      == "OK playing hands=4,3,1 waiting=1,2,3 pile=100"
    expect send("TAKE 1 seat-key-1") == "OK cards KH KH JK 3D"
    expect send("TAKE 2 seat-key-2") == "OK cards 2C AS AS"
    expect send("TAKE 3 seat-key-3") == "OK cards KS"
    expect send("DRAW draw-key-0") == "OK cards 3D"
    expect send("DRAW draw-key-1") == "OK cards JK"
    expect pick_up_all(3, 100).sorted() == sorted_codes(cards.canasta)
  })
}

test "a teaching deal waits for the whole deck, even if its own cards are there" {
  with_server(() => {
    set_up(["LOAD CANASTA", "REMOVE 9D"])
    expect status_after("TEACH AS / KH") == "OK mismatch hopper=107 deck=108 missing=9D extra=-"
  })
}

test "a teaching deal that can't be dealt is refused at once" {
  with_server(() => {
    expect refusal_of("TEACH AS / AS PILE AS") == "not_in_deck"
    expect refusal_of("TEACH JK*600 / JK*600") == "too_many_cards"
    expect refusal_of("TEACH AS PILE KH / 2C") == "bad_card"
    for arguments in ["", "/", "AS /", "/ AS", "AS / / KH", "PILE AS", "AS PILE"] {
      expect refusal_of("TEACH {arguments}") == "bad_arguments"
    }
  })
}

const lesson = "TEACH KH 3H 7C / 3D 9S 3D PILE JK 3H 8D 4C 5C 6C QS OPEN"

test "an opening replaces the red threes in the hands, even after a jam at the last card" {
  with_server(() => {
    set_up(["LOAD CANASTA"])
    first_request = each(lesson, "CLEAR")
    if first_request == "CLEAR" {
      set_up(["JAM HARD 647"])
      expect status_after(lesson) == "OK jammed pass=6/6 fed=107/108 retries=0"
      expect refusal_of("TABLE") == "not_in_play"
    }

    expect status_after(first_request) == "OK playing hands=3,3 waiting=1,2 pile=96"
    expect send("TABLE") == "OK table up=JK,3H,8D frozen=yes threes=3H/3D,3D"
    expect send("TAKE 2 seat-two-1") == "OK cards 5C 9S 6C"
    expect send("TAKE 1 seat-one-1") == "OK cards KH 4C 7C"
    expect send("DRAW 1 draw-0001") == "OK cards QS"
    expect send("END") == "OK idle hopper=108 deck=108"
  })
}

test "an opening doesn't bring a planned jam any nearer" {
  with_server(() => {
    set_up(["LOAD CANASTA", "JAM HARD 649"])
    expect status_after(lesson) == "OK playing hands=3,3 waiting=1,2 pile=96"
    set_up(["END"])
    expect status_after(lesson) == "OK jammed pass=1/6 fed=1/108 retries=0"
  })
}

test "in an opened game, a draw needs a seat, and lays out red threes for it" {
  with_server(() => {
    set_up(["LOAD CANASTA"])
    expect status_after("teach 3D AS / KC KD pile 3S 3H 2C 3D 3H JK 5H open")
      == "OK playing hands=2,2 waiting=1,2 pile=101"
    expect send("TABLE") == "OK table up=3S frozen=no threes=3D,3H/-"
    expect send("TAKE 1 seat-one-2") == "OK cards 2C AS"
    for _ in 0..2 {
      expect refusal_of("DRAW draw-0002") == "seat_needed"
      expect refusal_of("DRAW 3 draw-0002") == "no_such_seat"
      expect send("DRAW 2 draw-0002") == "OK cards JK"
    }

    expect refusal_of("DRAW 1 draw-0002") == "key_in_use"
    expect send_on("other", "TABLE") == "OK table up=3S frozen=no threes=3D,3H/3D,3H"
    expect send("STATUS") == "OK playing hands=2,2 waiting=2 pile=98"
    expect send("DRAW 1 draw-0003") == "OK cards 5H"
    set_up(["END"])
    expect refusal_of("TABLE") == "not_in_play"
  })
}

test "without OPEN, a red three is like any other card" {
  with_server(() => {
    set_up(["LOAD CANASTA"])
    expect status_after("TEACH 3H AS / KS PILE 3D 9C")
      == "OK playing hands=2,1 waiting=1,2 pile=105"
    expect send("TABLE") == "OK table up=- frozen=no threes=-/-"
    expect send("TAKE 1 seat-one-3") == "OK cards 3H AS"
    for seat in ["2", ""] { expect send("DRAW {seat} draw-0004") == "OK cards 3D" }
    expect send("TABLE") == "OK table up=- frozen=no threes=-/-"
  })
}

test "an opening that might run out of cards is refused, after the other checks" {
  with_server(() => {
    set_up(["LOAD CANASTA"])
    expect refusal_of("SHUFFLE 1 92 OPEN") == "deck_too_small"
    expect refusal_of("TEACH PACK*2 PILE JK OPEN") == "deck_too_small"
    expect refusal_of("TEACH PACK*2 PILE AS OPEN") == "not_in_deck"
    expect status_after("SHUFFLE 1 91 OPEN").starts_with("OK playing hands=91 ")
    expect refusal_of("SHUFFLE 1 92 OPEN") == "in_play"
    set_up(["END"])
    expect status_after("SHUFFLE 1 92") == "OK playing hands=92 waiting=1 pile=16"
  })
}

fn cards_named_in(reply: Str) -> Int {
  separators = ascii_set(" =,/")
  reply.split_in(separators).filter(word => cards.canasta.any(card => card.code() == word)).size
}

test "one button leaves the table ready for two, three or four" {
  with_server(() => {
    expect send_on("new", "PLAY 1").starts_with("ERR bad_arguments ")
    for arguments in ["1", "5", "0", "", "4 11", "4 OPEN"] {
      expect refusal_of("PLAY {arguments}") == "bad_arguments"
    }

    set_up(["LOAD CANASTA"])
    for (seats, hands, left) in [(4, "11,11,11,11", 64), (3, "13,13,13", 69), (2, "15,15", 78)] {
      status = status_after("PLAY {seats}")
      expect status.starts_with("OK playing hands={hands} ")
      expect status.ends_with(" pile={left - cards_named_in(send("TABLE"))}")
      expect not pick_up_all(seats, 0).any(code => code is "3D" | "3H")
      expect send("END") == "OK idle hopper=108 deck=108"
    }
  })
}

test "LEFT counts down in play, and only for a new draw" {
  with_server(() => {
    set_up(["LOAD CANASTA"])
    expect refusal_of("LEFT") == "not_in_play"
    set_up(["JAM HARD 647"])
    expect status_after("SHUFFLE 4 11") == "OK jammed pass=6/6 fed=107/108 retries=0"
    expect refusal_of("LEFT") == "not_in_play"
    expect status_after("CLEAR") == "OK playing hands=11,11,11,11 waiting=1,2,3,4 pile=64"
    expect send("left") == "OK left draws=64"
    expect refusal_of("LEFT 1") == "bad_arguments"

    _ = pick_up("TAKE 1 seat-one-1")
    expect send("LEFT") == "OK left draws=64"
    for _ in 0..2 {
      _ = pick_up("DRAW draw-0001")
      expect send("LEFT") == "OK left draws=63"
    }

    set_up(["END"])
    expect refusal_of("LEFT") == "not_in_play"
  })
}

test "LEFT counts a red three as a draw only in a game that wasn't opened" {
  with_server(() => {
    teaching = "TEACH KH 3H / 9S 7C PILE JK 8D 4C 3D 3H QS 3D 5H"
    set_up(["LOAD CANASTA"])
    expect status_after("{teaching} OPEN") == "OK playing hands=2,2 waiting=1,2 pile=101"
    for name in ["remote", "other"] { expect send_on(name, "LEFT") == "OK left draws=98" }
    expect refusal_of("DRAW 3 draw-0002") == "no_such_seat"
    expect send("LEFT") == "OK left draws=98"
    expect send("TABLE") == "OK table up=JK,8D frozen=yes threes=3H/-"

    expect send("DRAW 2 draw-0002") == "OK cards QS"
    expect send("LEFT") == "OK left draws=97"
    expect send("STATUS") == "OK playing hands=2,2 waiting=1,2 pile=98"
    expect send("DRAW 1 draw-0003") == "OK cards 5H"
    expect send("LEFT") == "OK left draws=96"
    set_up(["END"])

    expect status_after(teaching) == "OK playing hands=2,2 waiting=1,2 pile=104"
    expect send("LEFT") == "OK left draws=104"
  })
}

test "an empty pile has no draws left" {
  with_server(() => {
    open_with_pile("7D 3D 2C")
    expect send("LEFT") == "OK left draws=2"
    expect send("DRAW 1 draw-0004") == "OK cards 7D"
    expect send("LEFT") == "OK left draws=1"
    expect send("DRAW 2 draw-0005") == "OK cards 2C"
    expect send("LEFT") == "OK left draws=0"
    expect refusal_of("DRAW 1 draw-0006") == "pile_empty"
  })
}

test "LEFT doesn't show that the bottom card is a red three, until there's no other" {
  with_server(() => {
    open_with_pile("7D 2C 3D")
    expect send("LEFT") == "OK left draws=2"
    expect send("DRAW 1 draw-0004") == "OK cards 7D"
    expect send("LEFT") == "OK left draws=1"
    expect send("DRAW 2 draw-0005") == "OK cards 2C"
    expect send("LEFT") == "OK left draws=1"
    expect send("DRAW 1 draw-0006") == "OK cards -"
    expect send("LEFT") == "OK left draws=0"
  })
}

test "when two seats draw and ask at once, each count includes that seat's own draw" {
  with_server(() => {
    open_with_pile("7D 3D 2C")
    replies = simulate(only: [], () => {
      tasks.map(["1", "2"], seat => {
        (send_on(seat, "DRAW {seat} draw-key-{seat}"), send_on(seat, "LEFT"))
      })
    })

    [second, first] = replies.sorted() else panic("there are two seats")
    expect first.0 == "OK cards 7D" and first.1 is "OK left draws=1" | "OK left draws=0"
    expect second == ("OK cards 2C", "OK left draws=0")
  })
}

test "a soft jam is retried without help" {
  with_server(() => {
    set_up(["LOAD CANASTA", "JAM SOFT 3", "SHUFFLE 4 11"])
    wait(1s)
    expect send("STATUS").ends_with(" retries=1")
    expect send("WAIT").starts_with("OK playing ")
  })
}

test "a hard jam stops everything until it's cleared, and then the deal begins again" {
  with_server(() => {
    set_up(["LOAD CANASTA", "JAM HARD 250"])
    expect status_after("TEACH AS AS / KH JK") == "OK jammed pass=3/6 fed=34/108 retries=0"
    for request in ["STOP", "UNLOAD", "SHUFFLE 4 11"] { expect refusal_of(request) == "jammed" }
    expect refusal_of("TAKE 1 mabel-key") == "not_in_play"

    expect send("CLEAR") == "OK reading pass=1/6 fed=0/108 retries=0"
    expect refusal_of("CLEAR") == "not_jammed"
    set_up(["WAIT"])
    expect send("TAKE 2 mabel-key") == "OK cards KH JK"
  })
}

test "a card that's lost while clearing a jam is noticed" {
  with_server(() => {
    set_up(["LOAD CANASTA", "JAM HARD 541"])
    expect status_after("TEACH AS QH / KH JK") == "OK jammed pass=6/6 fed=1/108 retries=0"
    expect send("CLEAR LOST") == "OK reading pass=1/6 fed=0/107 retries=0"
    expect send("WAIT") == "OK mismatch hopper=107 deck=108 missing=QH extra=-"
  })
}

test "a planned jam can be called off" {
  with_server(() => {
    for request in ["JAM", "JAM HARD", "JAM HARD -1", "JAM BIG 1", "CLEAR ALL"] {
      expect refusal_of(request) == "bad_arguments"
    }

    set_up(["JAM HARD 0", "JAM OFF"])
    deal_canasta()
  })
}

test "a new jam replaces the planned one, and waits through later deals" {
  with_server(() => {
    // Each of these deals moves six cards.
    set_up(["DECK AS KH", "LOAD AS KH", "JAM HARD 0", "JAM HARD 9"])
    expect status_after("SHUFFLE 1 1") == "OK playing hands=1 waiting=1 pile=1"
    set_up(["END"])
    expect status_after("SHUFFLE 1 1") == "OK jammed pass=2/3 fed=1/2 retries=0"
  })
}

test "retries are counted through a CLEAR, and afresh in the next deal" {
  with_server(() => {
    set_up(["LOAD CANASTA", "JAM SOFT 0", "SHUFFLE 4 11"])
    wait(1s)
    set_up(["JAM HARD 0", "WAIT"])
    expect send("CLEAR") == "OK reading pass=1/6 fed=0/108 retries=1"
    set_up(["STOP"])
    expect send("SHUFFLE 4 11") == "OK reading pass=1/6 fed=0/108 retries=0"
  })
}

test "a connection that's silent or stalled is closed, and the game goes on" {
  with_server(() => {
    deal_canasta()
    expect not write_bytes("stalled", "END", 25s).is_closed()
    expect write_bytes("stalled", "", 10s).is_closed()
    wait(230m)
    expect not write_bytes("remote", "", 1s).is_closed()
    wait(20m)
    expect write_bytes("remote", "", 1s).is_closed()
    expect send_on("other", "STATUS") == "OK playing hands=11,11,11,11 waiting=1,2,3,4 pile=64"
  })
}

table Button | request: Str {
  wait       | "WAIT"
  status     | "STATUS"
  stop       | "STOP"
  deal       | "SHUFFLE 4 11"
  jam        | "JAM HARD 0"
  clear      | "CLEAR"
  draw       | "DRAW mabel-key"
}

type Presses = List<Button> where it.size <= 12

test "a shutdown promptly answers every request that has arrived" (ann: Presses, bob: Presses) {
  with_server(() => {
    set_up(["LOAD CANASTA", "SHUFFLE 4 11"])
    remotes = [("ann", ann), ("bob", bob)]

    // The first WAIT holds up the other requests until the shutdown.
    for (name, presses) in remotes {
      queued = presses.map(button => "{button.request}\n").join("")
      expect write_bytes(name, "WAIT\n{queued}", 100ms).bytes().is_empty()
    }

    since = checkpoint()
    send_sigterm()
    expect since.exit_codes() == [0]
    expect checkpoint().at - since.at < 2000
    for (name, presses) in remotes {
      replies = scenarios.write_bytes_until(name, "", 1s, reply => reply.is_closed())
      expect replies.bytes().utf8_lossy().count("\n") == 1 + presses.size
    }
  })
}

// ## One server, from a mismatch to a third game

test "each step of a long session leaves the machine ready for the next" {
  with_server(() => {
    // An empty hopper is a mismatch, which stays until the deck is changed.
    mismatch = "OK mismatch hopper=0 deck=4 missing=KH*2,AS,JK extra=-"
    expect send("DECK AS KH*2 JK") == "OK idle hopper=0 deck=4"
    expect send("SHUFFLE 1 1") == "OK reading pass=1/3 fed=0/0 retries=0"
    expect send("WAIT") == mismatch
    expect refusal_of("REMOVE AS") == "not_in_hopper"
    expect refusal_of("SHUFFLE 5 1") == "deck_too_small"
    for request in ["JAM OFF", "STATUS"] { expect send(request) == mismatch }
    expect send("DECK AS KH") == "OK idle hopper=0 deck=2"

    // Losing a spare card in a jam leaves just the deck.
    set_up(["LOAD JK AS KH", "JAM HARD 0"])
    expect status_after("TEACH KH / AS") == "OK jammed pass=1/3 fed=0/3 retries=0"
    expect send("CLEAR LOST") == "OK reading pass=1/3 fed=0/2 retries=0"
    expect send("WAIT") == "OK playing hands=1,1 waiting=1,2 pile=0"

    // A key is case-sensitive, and may take more than one hand.
    expect send("TAKE 1 Seat-Key-1") == "OK cards KH"
    expect refusal_of("TAKE 1 seat-key-1") == "hand_taken"
    expect send("TAKE 2 Seat-Key-1") == "OK cards AS"

    // A blank line closes its connection, so the END behind it doesn't run.
    reply = write_bytes("other", "\nEND\n", 1s)
    expect reply.bytes() == "ERR unknown_command That isn't a command.\n" and reply.is_closed()
    expect send("STATUS") == "OK playing hands=1,1 waiting=- pile=0"
    set_up(["END", "UNLOAD"])

    // This opening uses up the whole pile.
    set_up(["DECK 3D JK 9C 3H AS", "LOAD AS 3H 9C JK 3D"])
    expect status_after("TEACH 3D PILE JK 9C 3H AS OPEN") == "OK playing hands=1 waiting=1 pile=0"
    expect send("TABLE") == "OK table up=JK,9C frozen=yes threes=3D,3H"
    expect send("LEFT") == "OK left draws=0"
    expect refusal_of("DRAW 1 draw-0001") == "pile_empty"

    // A key's size is in bytes, and this letter has two.
    for letters in [3, 33] {
      expect refusal_of("TAKE 1 {"é".repeat(letters)}") == "bad_key"
    }

    expect send("TAKE 1 éééé") == "OK cards AS"

    // One waiter hangs up while the cards are moving, and the other still hears of the halt.
    set_up(["END", "SHUFFLE 2 2"])
    for name in ["remote", "third"] { queue(name, ["WAIT"]) }
    scenarios.close("remote")
    expect next_reply("third") == "OK playing hands=2,2 waiting=1,2 pile=1"
  })
}
