// These tests run the real main on a simulated network and clock.
import tasks
import server/scenarios { checkpoint, send_sigterm, wait, write_bytes }
import ./card_codes { sorted_codes }
import ./cards
import ./scenes/remote {
  begin_game, deal_canasta, next_reply, pick_up_all, queue, refusal_of, send, send_on, set_up,
  status_after, with_server,
}

with scenarios

test "remotes share one hopper, which can't be overfilled" {
  with_server(() => {
    expect send("STATUS") == "OK idle hopper=0 deck=108"
    expect send("load canasta") == "OK idle hopper=108 deck=108"
    expect refusal_of("LOAD JK*893") == "too_many_cards"
    expect send_on("other", "LOAD JK*892") == "OK idle hopper=1000 deck=108"
  })
}

test "a deck is declared, and cards are taken out all together or not at all" {
  with_server(() => {
    expect send("DECK PACK JK") == "OK idle hopper=0 deck=53"
    expect send("LOAD AS AS KH") == "OK idle hopper=3 deck=53"
    expect refusal_of("REMOVE AS KH KH") == "not_in_hopper"
    expect send("REMOVE AS") == "OK idle hopper=2 deck=53"
    expect send("UNLOAD") == "OK idle hopper=0 deck=53"
  })
}

test "a mistyped argument changes nothing, and the connection stays open" {
  with_server(() => {
    expect refusal_of("LOAD AS 1S") == "bad_card"
    expect refusal_of("LOAD") == "bad_arguments"
    expect refusal_of("STATUS now") == "bad_arguments"
    expect refusal_of("TABLE 1") == "bad_arguments"
    expect send("STATUS") == "OK idle hopper=0 deck=108"
  })
}

test "a line that isn't a command closes the connection, and the lines after it aren't run" {
  with_server(() => {
    reply = write_bytes("stranger", "HELLO\nLOAD AS\n", 1s)
    expect reply.bytes() == "ERR unknown_command That isn't a command.\n"
    expect reply.is_closed()
    expect send_on("long", "LOAD{" AS".repeat(3_000)}") == "ERR line_too_long The line is too long."
    expect send("STATUS") == "OK idle hopper=0 deck=108"
  })
}

test "a shuffle reads, sorts and delivers, and the hopper is shut meanwhile" {
  with_server(() => {
    set_up(["LOAD CANASTA"])
    expect send("SHUFFLE 4 11") == "OK reading pass=1/6 fed=0/108 retries=0"
    wait(3s)
    expect send("STATUS").starts_with("OK sorting pass=2/6 ")
    for request in ["LOAD AS", "REMOVE AS", "UNLOAD", "DECK PACK", "SHUFFLE 2 15"] {
      expect refusal_of(request) == "busy"
    }

    expect send("WAIT") == "OK playing hands=11,11,11,11 waiting=1,2,3,4 pile=64"
    expect refusal_of("STOP") == "not_dealing"
  })
}

test "a wrong stack is reported, and is dealt once it has been put right" {
  with_server(() => {
    set_up(["LOAD 7H CANASTA 2C 7H", "REMOVE JK QS JK"])
    expect status_after("SHUFFLE 2 15")
      == "OK mismatch hopper=108 deck=108 missing=QS,JK*2 extra=2C,7H*2"
    expect send("REMOVE 2C 7H*2") == "OK idle hopper=105 deck=108"
    set_up(["LOAD QS JK"])
    expect status_after("SHUFFLE 2 15") == "OK mismatch hopper=107 deck=108 missing=JK extra=-"
    set_up(["LOAD JK"])
    expect status_after("SHUFFLE 2 15") == "OK playing hands=15,15 waiting=1,2 pile=78"
  })
}

test "hands that the deck can't fill are refused at once" {
  with_server(() => {
    expect refusal_of("SHUFFLE 10 11") == "deck_too_small"
    for arguments in ["0 11", "4 0", "4", "4 -1", "4 99999999999999999999", "4 11 1"] {
      expect refusal_of("SHUFFLE {arguments}") == "bad_arguments"
    }
  })
}

test "when two remotes ask for a deal at once, only one starts" {
  with_server(() => {
    set_up(["LOAD CANASTA"])
    replies =
      simulate(only: [], () => tasks.map(["ann", "bob"], name => send_on(name, "SHUFFLE 4 11")))
    expect replies.sorted()
      == ["ERR busy The machine is dealing.", "OK reading pass=1/6 fed=0/108 retries=0"]
  })
}

test "a game gives out the whole deck, and the next one is shuffled afresh" {
  with_server(() => {
    deal_canasta()
    first = pick_up_all(4, 64)
    expect first.sorted() == sorted_codes(cards.canasta)
    expect send("STATUS") == "OK playing hands=11,11,11,11 waiting=- pile=0"
    expect refusal_of("DRAW one-too-many") == "pile_empty"

    expect send("END") == "OK idle hopper=108 deck=108"
    begin_game("SHUFFLE 4 11")
    expect pick_up_all(4, 64) != first
  })
}

test "nothing can be picked up before the deal is complete, or after a mismatch" {
  with_server(() => {
    for step in ["LOAD CANASTA AS", "SHUFFLE 4 11", "WAIT", "REMOVE AS", "SHUFFLE 4 11"] {
      set_up([step])
      for request in ["TAKE 1 mabel-key", "DRAW mabel-key", "TABLE", "LEFT", "END"] {
        expect refusal_of(request) == "not_in_play"
      }
    }

    wait(11s)
    expect send("STATUS").starts_with("OK delivering pass=6/6 ")
    expect refusal_of("TAKE 1 mabel-key") == "not_in_play"
  })
}

test "a teaching deal comes out as it was written, however the cards were loaded" {
  with_server(() => {
    set_up(["LOAD {each("CANASTA", "JK*2 PACK JK PACK JK")}"])
    expect status_after("TEACH KH KH JK 3D / 2C as*2 / KS pile 3D JK")
      == "OK playing hands=4,3,1 waiting=1,2,3 pile=100"
    expect send("TAKE 1 seat-key-1") == "OK cards KH KH JK 3D"
    expect send("TAKE 2 seat-key-2") == "OK cards 2C AS AS"
    expect send("TAKE 3 seat-key-3") == "OK cards KS"
    expect send("DRAW draw-key-0") == "OK cards 3D"
    expect send("DRAW draw-key-1") == "OK cards JK"
    expect pick_up_all(3, 100).sorted() == sorted_codes(cards.canasta)
  })
}

test "a teaching deal waits for the whole deck, even if its own cards are there" {
  with_server(() => {
    set_up(["LOAD CANASTA", "REMOVE 9D"])
    expect status_after("TEACH AS / KH") == "OK mismatch hopper=107 deck=108 missing=9D extra=-"
  })
}

test "a teaching deal that can't be dealt is refused at once" {
  with_server(() => {
    expect refusal_of("TEACH AS / AS PILE AS") == "not_in_deck"
    expect refusal_of("TEACH JK*600 / JK*600") == "too_many_cards"
    expect refusal_of("TEACH AS PILE KH / 2C") == "bad_card"
    for arguments in ["", "/", "AS /", "/ AS", "AS / / KH", "PILE AS", "AS PILE"] {
      expect refusal_of("TEACH {arguments}") == "bad_arguments"
    }
  })
}

test "a soft jam is retried without help" {
  with_server(() => {
    set_up(["LOAD CANASTA", "JAM SOFT 3", "SHUFFLE 4 11"])
    wait(1s)
    expect send("STATUS").ends_with(" retries=1")
    expect send("WAIT").starts_with("OK playing ")
  })
}

test "a hard jam stops everything until it's cleared, and then the deal begins again" {
  with_server(() => {
    set_up(["LOAD CANASTA", "JAM HARD 250"])
    expect status_after("TEACH AS AS / KH JK") == "OK jammed pass=3/6 fed=34/108 retries=0"
    for request in ["STOP", "UNLOAD", "SHUFFLE 4 11"] { expect refusal_of(request) == "jammed" }
    expect refusal_of("TAKE 1 mabel-key") == "not_in_play"

    expect send("CLEAR") == "OK reading pass=1/6 fed=0/108 retries=0"
    expect refusal_of("CLEAR") == "not_jammed"
    set_up(["WAIT"])
    expect send("TAKE 2 mabel-key") == "OK cards KH JK"
  })
}

test "a card that's lost while clearing a jam is noticed" {
  with_server(() => {
    set_up(["LOAD CANASTA", "JAM HARD 541"])
    expect status_after("TEACH AS QH / KH JK") == "OK jammed pass=6/6 fed=1/108 retries=0"
    expect send("CLEAR LOST") == "OK reading pass=1/6 fed=0/107 retries=0"
    expect send("WAIT") == "OK mismatch hopper=107 deck=108 missing=QH extra=-"
  })
}

test "a planned jam can be called off" {
  with_server(() => {
    for request in ["JAM", "JAM HARD", "JAM HARD -1", "JAM BIG 1", "CLEAR ALL"] {
      expect refusal_of(request) == "bad_arguments"
    }

    set_up(["JAM HARD 0", "JAM OFF"])
    deal_canasta()
  })
}

test "a new jam replaces the planned one, and waits through later deals" {
  with_server(() => {
    // Each of these deals moves six cards.
    set_up(["DECK AS KH", "LOAD AS KH", "JAM HARD 0", "JAM HARD 9"])
    expect status_after("SHUFFLE 1 1") == "OK playing hands=1 waiting=1 pile=1"
    set_up(["END"])
    expect status_after("SHUFFLE 1 1") == "OK jammed pass=2/3 fed=1/2 retries=0"
  })
}

test "retries are counted through a CLEAR, and afresh in the next deal" {
  with_server(() => {
    set_up(["LOAD CANASTA", "JAM SOFT 0", "SHUFFLE 4 11"])
    wait(1s)
    set_up(["JAM HARD 0", "WAIT"])
    expect send("CLEAR") == "OK reading pass=1/6 fed=0/108 retries=1"
    set_up(["STOP"])
    expect send("SHUFFLE 4 11") == "OK reading pass=1/6 fed=0/108 retries=0"
  })
}

test "a connection that's silent or stalled is closed, and the game goes on" {
  with_server(() => {
    deal_canasta()
    expect not write_bytes("stalled", "END", 25s).is_closed()
    expect write_bytes("stalled", "", 10s).is_closed()
    wait(230m)
    expect not write_bytes("remote", "", 1s).is_closed()
    wait(20m)
    expect write_bytes("remote", "", 1s).is_closed()
    expect send_on("other", "STATUS") == "OK playing hands=11,11,11,11 waiting=1,2,3,4 pile=64"
  })
}

table Button | request: Str {
  wait       | "WAIT"
  status     | "STATUS"
  stop       | "STOP"
  deal       | "SHUFFLE 4 11"
  jam        | "JAM HARD 0"
  clear      | "CLEAR"
  draw       | "DRAW mabel-key"
}

type Presses = List<Button> where it.size <= 12

test "a shutdown promptly answers every request that has arrived" (ann: Presses, bob: Presses) {
  with_server(() => {
    set_up(["LOAD CANASTA", "SHUFFLE 4 11"])
    remotes = [("ann", ann), ("bob", bob)]

    // The first WAIT holds up the other requests until the shutdown.
    for (name, presses) in remotes {
      queued = presses.map(button => "{button.request}\n").join("")
      expect write_bytes(name, "WAIT\n{queued}", 100ms).bytes().is_empty()
    }

    since = checkpoint()
    send_sigterm()
    expect since.exit_codes() == [0]
    expect checkpoint().at - since.at < 2000
    for (name, presses) in remotes {
      replies = scenarios.write_bytes_until(name, "", 1s, reply => reply.is_closed())
      expect replies.bytes().utf8_lossy().count("\n") == 1 + presses.size
    }
  })
}

// ## One server, from a mismatch to a third game

test "each step of a long session leaves the machine ready for the next" {
  with_server(() => {
    // An empty hopper is a mismatch, which stays until the deck is changed.
    mismatch = "OK mismatch hopper=0 deck=4 missing=KH*2,AS,JK extra=-"
    expect send("DECK AS KH*2 JK") == "OK idle hopper=0 deck=4"
    expect send("SHUFFLE 1 1") == "OK reading pass=1/3 fed=0/0 retries=0"
    expect send("WAIT") == mismatch
    expect refusal_of("REMOVE AS") == "not_in_hopper"
    expect refusal_of("SHUFFLE 5 1") == "deck_too_small"
    for request in ["JAM OFF", "STATUS"] { expect send(request) == mismatch }
    expect send("DECK AS KH") == "OK idle hopper=0 deck=2"

    // Losing a spare card in a jam leaves just the deck.
    set_up(["LOAD JK AS KH", "JAM HARD 0"])
    expect status_after("TEACH KH / AS") == "OK jammed pass=1/3 fed=0/3 retries=0"
    expect send("CLEAR LOST") == "OK reading pass=1/3 fed=0/2 retries=0"
    expect send("WAIT") == "OK playing hands=1,1 waiting=1,2 pile=0"

    // A key is case-sensitive, and may take more than one hand.
    expect send("TAKE 1 Seat-Key-1") == "OK cards KH"
    expect refusal_of("TAKE 1 seat-key-1") == "hand_taken"
    expect send("TAKE 2 Seat-Key-1") == "OK cards AS"

    // A blank line closes its connection, so the END behind it doesn't run.
    reply = write_bytes("other", "\nEND\n", 1s)
    expect reply.bytes() == "ERR unknown_command That isn't a command.\n" and reply.is_closed()
    expect send("STATUS") == "OK playing hands=1,1 waiting=- pile=0"
    set_up(["END", "UNLOAD"])

    // This opening uses up the whole pile.
    set_up(["DECK 3D JK 9C 3H AS", "LOAD AS 3H 9C JK 3D"])
    expect status_after("TEACH 3D PILE JK 9C 3H AS OPEN") == "OK playing hands=1 waiting=1 pile=0"
    expect send("TABLE") == "OK table up=JK,9C frozen=yes threes=3D,3H"
    expect send("LEFT") == "OK left draws=0"
    expect refusal_of("DRAW 1 draw-0001") == "pile_empty"

    // A key's size is in bytes, and this letter has two.
    for letters in [3, 33] {
      expect refusal_of("TAKE 1 {"é".repeat(letters)}") == "bad_key"
    }

    expect send("TAKE 1 éééé") == "OK cards AS"

    // One waiter hangs up while the cards are moving, and the other still hears of the halt.
    set_up(["END", "SHUFFLE 2 2"])
    for name in ["remote", "third"] { queue(name, ["WAIT"]) }
    scenarios.close("remote")
    expect next_reply("third") == "OK playing hands=2,2 waiting=1,2 pile=1"
  })
}
