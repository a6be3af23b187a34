// From loading the hopper to releasing the hands.
import tasks
import server/scenarios { wait }
import ../card_codes { sorted_codes }
import ../cards
import ./remote {
  begin_game, deal_canasta, pick_up_all, refusal_of, send, send_on, set_up, status_after,
  with_server,
}

with scenarios

// ## The hopper and the deck

test "remotes share one hopper, which can't be overfilled" {
  with_server(() => {
    expect send("STATUS") == "OK idle hopper=0 deck=108"
    expect send("load canasta") == "OK idle hopper=108 deck=108"
    expect refusal_of("LOAD JK*893") == "too_many_cards"
    expect send_on("other", "LOAD JK*892") == "OK idle hopper=1000 deck=108"
  })
}

test "a deck is declared, and cards are taken out all together or not at all" {
  with_server(() => {
    expect send("DECK PACK JK") == "OK idle hopper=0 deck=53"
    expect send("LOAD AS AS KH") == "OK idle hopper=3 deck=53"
    expect refusal_of("REMOVE AS KH KH") == "not_in_hopper"
    expect send("REMOVE AS") == "OK idle hopper=2 deck=53"
    expect send("UNLOAD") == "OK idle hopper=0 deck=53"
  })
}

// ## Shuffles

test "a shuffle reads, sorts and delivers, and the hopper is shut meanwhile" {
  with_server(() => {
    set_up(["LOAD CANASTA"])
    expect send("SHUFFLE 4 11") == "OK reading pass=1/6 fed=0/108 retries=0"
    wait(3s)
    expect send("STATUS").starts_with("OK sorting pass=2/6 ")
    for request in ["LOAD AS", "REMOVE AS", "UNLOAD", "DECK PACK", "SHUFFLE 2 15"] {
      expect refusal_of(request) == "busy"
    }

    expect send("WAIT") == "OK playing hands=11,11,11,11 waiting=1,2,3,4 pile=64"
    expect refusal_of("STOP") == "not_dealing"
  })
}

test "a game gives out the whole deck, and the next one is shuffled afresh" {
  with_server(() => {
    deal_canasta()
    first = pick_up_all(4, 64)
    expect first.sorted() == sorted_codes(cards.canasta)
    expect send("STATUS") == "OK playing hands=11,11,11,11 waiting=- pile=0"
    expect refusal_of("DRAW one-too-many") == "pile_empty"

    expect send("END") == "OK idle hopper=108 deck=108"
    begin_game("SHUFFLE 4 11")
    expect pick_up_all(4, 64) != first
  })
}

test "a wrong stack is reported, and is dealt once it has been put right" {
  with_server(() => {
    set_up(["LOAD 7H CANASTA 2C 7H", "REMOVE JK QS JK"])
    expect status_after("SHUFFLE 2 15")
      == "OK mismatch hopper=108 deck=108 missing=QS,JK*2 extra=2C,7H*2"
    expect send("REMOVE 2C 7H*2") == "OK idle hopper=105 deck=108"
    set_up(["LOAD QS JK"])
    expect status_after("SHUFFLE 2 15") == "OK mismatch hopper=107 deck=108 missing=JK extra=-"
    set_up(["LOAD JK"])
    expect status_after("SHUFFLE 2 15") == "OK playing hands=15,15 waiting=1,2 pile=78"
  })
}

test "nothing can be picked up before the deal is complete, or after a mismatch" {
  with_server(() => {
    for step in ["LOAD CANASTA AS", "SHUFFLE 4 11", "WAIT", "REMOVE AS", "SHUFFLE 4 11"] {
      set_up([step])
      for request in ["TAKE 1 mabel-key", "DRAW mabel-key", "TABLE", "LEFT", "END"] {
        expect refusal_of(request) == "not_in_play"
      }
    }

    wait(11s)
    expect send("STATUS").starts_with("OK delivering pass=6/6 ")
    expect refusal_of("TAKE 1 mabel-key") == "not_in_play"
  })
}

test "hands that the deck can't fill are refused at once" {
  with_server(() => {
    expect refusal_of("SHUFFLE 10 11") == "deck_too_small"
    for arguments in ["0 11", "4 0", "4", "4 -1", "4 99999999999999999999", "4 11 1"] {
      expect refusal_of("SHUFFLE {arguments}") == "bad_arguments"
    }
  })
}

test "when two remotes ask for a deal at once, only one starts" {
  with_server(() => {
    set_up(["LOAD CANASTA"])
    replies =
      simulate(only: [], () => tasks.map(["ann", "bob"], name => send_on(name, "SHUFFLE 4 11")))
    expect replies.sorted()
      == ["ERR busy The machine is dealing.", "OK reading pass=1/6 fed=0/108 retries=0"]
  })
}

// ## Teaching deals

test "a teaching deal comes out as it was written, however the cards were loaded" {
  with_server(() => {
    set_up(["LOAD {each("CANASTA", "JK*2 PACK JK PACK JK")}"])
    expect status_after("TEACH KH KH JK 3D / 2C as*2 / KS pile 3D JK")
      == "OK playing hands=4,3,1 waiting=1,2,3 pile=100"
    expect send("TAKE 1 seat-key-1") == "OK cards KH KH JK 3D"
    expect send("TAKE 2 seat-key-2") == "OK cards 2C AS AS"
    expect send("TAKE 3 seat-key-3") == "OK cards KS"
    expect send("DRAW draw-key-0") == "OK cards 3D"
    expect send("DRAW draw-key-1") == "OK cards JK"
    expect pick_up_all(3, 100).sorted() == sorted_codes(cards.canasta)
  })
}

test "a teaching deal waits for the whole deck, even if its own cards are there" {
  with_server(() => {
    set_up(["LOAD CANASTA", "REMOVE 9D"])
    expect status_after("TEACH AS / KH") == "OK mismatch hopper=107 deck=108 missing=9D extra=-"
  })
}

test "a teaching deal that can't be dealt is refused at once" {
  with_server(() => {
    expect refusal_of("TEACH AS / AS PILE AS") == "not_in_deck"
    expect refusal_of("TEACH JK*600 / JK*600") == "too_many_cards"
    expect refusal_of("TEACH AS PILE KH / 2C") == "bad_card"
    for arguments in ["", "/", "AS /", "/ AS", "AS / / KH", "PILE AS", "AS PILE"] {
      expect refusal_of("TEACH {arguments}") == "bad_arguments"
    }
  })
}
