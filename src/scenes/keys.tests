// Picking up cards with TAKE and DRAW, and what a key holds afterwards.
import tasks
import server/scenarios
import ./remote {
  begin_game, deal_canasta, open_with_pile, pick_up, pick_up_all, refusal_of, send, send_on, set_up,
  status_after, with_server,
}

with scenarios

// ## A key and its cards

test "a remote that reconnects sees its own cards again" {
  with_server(() => {
    deal_canasta()
    hand = pick_up("TAKE 2 mabel-key")
    card = pick_up("DRAW mabel-draw-1")
    scenarios.close("remote")
    expect pick_up("TAKE 2 mabel-key") == hand
    expect pick_up("DRAW mabel-draw-1") == card
    expect send("STATUS") == "OK playing hands=11,11,11,11 waiting=1,3,4 pile=63"
  })
}

test "a new game has forgotten the last one's keys" {
  with_server(() => {
    set_up(["DECK AS KH 2C", "LOAD AS KH 2C"])
    begin_game("TEACH AS PILE KH 2C")
    expect pick_up_all(1, 2) == ["AS", "KH", "2C"]
    set_up(["END"])
    expect status_after("TEACH KH PILE AS 2C") == "OK playing hands=1 waiting=1 pile=2"
    expect send("TAKE 1 walter-key") == "OK cards KH"
    expect refusal_of("TAKE 1 seat-key-1") == "hand_taken"
    expect send("DRAW draw-key-1") == "OK cards AS"
  })
}

test "when two remotes reach for the same cards, only one gets them" {
  with_server(() => {
    set_up(["DECK AS*2", "LOAD AS*2"])
    begin_game("SHUFFLE 1 1")
    simulate(only: [], () => {
      names = ["mabel-key", "walter-key"]
      hands = tasks.map(names, name => send_on(name, "TAKE 1 {name}"))
      expect hands.sorted() == ["ERR hand_taken Someone else has taken that hand.", "OK cards AS"]
      draws = tasks.map(names, name => send_on(name, "DRAW {name}"))
      expect draws.sorted() == ["ERR pile_empty The draw pile is empty.", "OK cards AS"]
    })
  })
}

// ## A draw's key and its seat

test "a draw may name a seat, which has to be one that was dealt" {
  with_server(() => {
    expect refusal_of("DRAW 1 mabel-key") == "not_in_play"
    set_up(["DECK AS KH 3D", "LOAD AS KH 3D"])
    begin_game("TEACH AS / KH")
    expect refusal_of("DRAW 3 mabel-key") == "no_such_seat"
    for seat in ["2", ""] { expect send("DRAW {seat} mabel-key") == "OK cards 3D" }
    expect refusal_of("DRAW 1 mabel-key") == "key_in_use"
    for key in ["mabel-key", "walter-key"] { expect refusal_of("DRAW 3 {key}") == "no_such_seat" }
    expect refusal_of("DRAW 1 walter-key") == "pile_empty"
    expect refusal_of("DRAW 1 short") == "bad_key"
    for arguments in ["", "0 mabel-key", "1001 mabel-key", "mabel-key 1", "1 mabel-key 1"] {
      expect refusal_of("DRAW {arguments}") == "bad_arguments"
    }
  })
}

test "a key that has drawn for one seat is refused for another, until the game ends" {
  with_server(() => {
    set_up(["LOAD CANASTA"])
    expect status_after("TEACH KH / 9S PILE 8D QS 3D 5H OPEN")
      == "OK playing hands=1,1 waiting=1,2 pile=105"
    expect send("DRAW 1 draw-0001") == "OK cards QS"
    for name in ["other", "remote"] {
      expect send_on(name, "DRAW 2 draw-0001")
        == "ERR key_in_use That key has already been used, so draw with a new one."
      expect send_on(name, "DRAW 3 draw-0001").starts_with("ERR no_such_seat ")
      expect send_on(name, "DRAW draw-0001").starts_with("ERR seat_needed ")
    }

    expect send("STATUS") == "OK playing hands=1,1 waiting=1,2 pile=104"
    expect send("TABLE") == "OK table up=8D frozen=no threes=-/-"
    expect send("DRAW 1 draw-0001") == "OK cards QS"
    expect send("DRAW 2 draw-0002") == "OK cards 5H"
    expect send("TAKE 2 draw-0001") == "OK cards 9S"

    set_up(["END"])
    begin_game("TEACH KH / 9S PILE 8D QS")
    expect send("TAKE 1 draw-0001") == "OK cards KH"
    expect send("DRAW 2 draw-0001") == "OK cards 8D"
  })
}

test "without OPEN, a key belongs to a seat only if its first draw named one" {
  with_server(() => {
    set_up(["LOAD CANASTA"])
    expect status_after("TEACH KH / 9S PILE 8D QS") == "OK playing hands=1,1 waiting=1,2 pile=106"
    for seat in ["2", ""] { expect send("DRAW {seat} draw-0001") == "OK cards 8D" }
    expect refusal_of("DRAW 1 draw-0001") == "key_in_use"
    for seat in ["", "1", "2"] { expect send("DRAW {seat} draw-0002") == "OK cards QS" }
    expect send("STATUS") == "OK playing hands=1,1 waiting=1,2 pile=104"
  })
}

test "a pile that ends on red threes gives no card, and that draw's key still keeps its seat" {
  with_server(() => {
    set_up(["DECK AS KS 9C 3H", "LOAD 3H 9C KS AS"])
    expect status_after("TEACH AS / KS PILE 9C 3H OPEN")
      == "OK playing hands=1,1 waiting=1,2 pile=1"
    for _ in 0..2 {
      expect send("DRAW 2 draw-0005") == "OK cards -"
      expect refusal_of("DRAW 1 draw-0005") == "key_in_use"
      expect refusal_of("DRAW 1 draw-0006") == "pile_empty"
      expect refusal_of("DRAW draw-0006") == "seat_needed"
      expect send("TABLE") == "OK table up=9C frozen=no threes=-/3H"
    }

    expect send("END") == "OK idle hopper=4 deck=4"
  })
}

test "when two seats draw at once with the same key, only one gets the card" {
  with_server(() => {
    open_with_pile("7D 3D 2C")
    draws = simulate(only: [], () => {
      tasks.map(["1", "2"], seat => send_on(seat, "DRAW {seat} draw-0001"))
    })

    [refused, given] = draws.sorted() else panic("there are two seats")
    expect refused.starts_with("ERR key_in_use ") and given == "OK cards 7D"
    expect send("STATUS") == "OK playing hands=1,1 waiting=1,2 pile=2"
  })
}
