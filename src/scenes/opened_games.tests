// OPEN, PLAY and TABLE: the upcards, and the red threes.
import tasks
import server/scenarios
import ../cards
import ./remote {
  begin_game, pick_up_all, refusal_of, send, send_on, set_up, status_after, with_server,
}

with scenarios

const lesson = "TEACH KH 3H 7C / 3D 9S 3D PILE JK 3H 8D 4C 5C 6C QS OPEN"

fn cards_named_in(reply: Str) -> Int {
  separators = ascii_set(" =,/")
  reply.split_in(separators).filter(word => cards.canasta.any(card => card.code() == word)).size
}

test "one button leaves the table ready for two, three or four" {
  with_server(() => {
    expect send_on("new", "PLAY 1").starts_with("ERR bad_arguments ")
    for arguments in ["1", "5", "0", "", "4 11", "4 OPEN"] {
      expect refusal_of("PLAY {arguments}") == "bad_arguments"
    }

    set_up(["LOAD CANASTA"])
    for (seats, hands, left) in [(4, "11,11,11,11", 64), (3, "13,13,13", 69), (2, "15,15", 78)] {
      status = status_after("PLAY {seats}")
      expect status.starts_with("OK playing hands={hands} ")
      expect status.ends_with(" pile={left - cards_named_in(send("TABLE"))}")
      expect not pick_up_all(seats, 0).any(code => code is "3D" | "3H")
      expect send("END") == "OK idle hopper=108 deck=108"
    }
  })
}

test "an opening replaces the red threes in the hands, even after a jam at the last card" {
  with_server(() => {
    set_up(["LOAD CANASTA"])
    first_request = each(lesson, "CLEAR")
    if first_request == "CLEAR" {
      set_up(["JAM HARD 647"])
      expect status_after(lesson) == "OK jammed pass=6/6 fed=107/108 retries=0"
      expect refusal_of("TABLE") == "not_in_play"
    }

    expect status_after(first_request) == "OK playing hands=3,3 waiting=1,2 pile=96"
    expect send("TABLE") == "OK table up=JK,3H,8D frozen=yes threes=3H/3D,3D"
    expect send("TAKE 2 seat-two-1") == "OK cards 5C 9S 6C"
    expect send("TAKE 1 seat-one-1") == "OK cards KH 4C 7C"
    expect send("DRAW 1 draw-0001") == "OK cards QS"
    expect send("END") == "OK idle hopper=108 deck=108"
  })
}

test "an opening doesn't bring a planned jam any nearer" {
  with_server(() => {
    set_up(["LOAD CANASTA", "JAM HARD 649"])
    expect status_after(lesson) == "OK playing hands=3,3 waiting=1,2 pile=96"
    set_up(["END"])
    expect status_after(lesson) == "OK jammed pass=1/6 fed=1/108 retries=0"
  })
}

test "an opening that might run out of cards is refused, after the other checks" {
  with_server(() => {
    set_up(["LOAD CANASTA"])
    expect refusal_of("SHUFFLE 1 92 OPEN") == "deck_too_small"
    expect refusal_of("TEACH PACK*2 PILE JK OPEN") == "deck_too_small"
    expect refusal_of("TEACH PACK*2 PILE AS OPEN") == "not_in_deck"
    expect status_after("SHUFFLE 1 91 OPEN").starts_with("OK playing hands=91 ")
    expect refusal_of("SHUFFLE 1 92 OPEN") == "in_play"
    set_up(["END"])
    expect status_after("SHUFFLE 1 92") == "OK playing hands=92 waiting=1 pile=16"
  })
}

test "in an opened game, a draw needs a seat, and lays out red threes for it" {
  with_server(() => {
    set_up(["LOAD CANASTA"])
    expect status_after("teach 3D AS / KC KD pile 3S 3H 2C 3D 3H JK 5H open")
      == "OK playing hands=2,2 waiting=1,2 pile=101"
    expect send("TABLE") == "OK table up=3S frozen=no threes=3D,3H/-"
    expect send("TAKE 1 seat-one-2") == "OK cards 2C AS"
    for _ in 0..2 {
      expect refusal_of("DRAW draw-0002") == "seat_needed"
      expect refusal_of("DRAW 3 draw-0002") == "no_such_seat"
      expect send("DRAW 2 draw-0002") == "OK cards JK"
    }

    expect refusal_of("DRAW 1 draw-0002") == "key_in_use"
    expect send_on("other", "TABLE") == "OK table up=3S frozen=no threes=3D,3H/3D,3H"
    expect send("STATUS") == "OK playing hands=2,2 waiting=2 pile=98"
    expect send("DRAW 1 draw-0003") == "OK cards 5H"
    set_up(["END"])
    expect refusal_of("TABLE") == "not_in_play"
  })
}

test "when two seats draw at once, the red threes go to the one that was first" {
  with_server(() => {
    deck = "AS KS 9C 3D 3H 4C 5C"
    set_up(["DECK {deck}", "LOAD {deck}"])
    begin_game("TEACH AS / KS PILE 9C 3D 3H 4C 5C OPEN")
    draws = simulate(only: [], () => {
      tasks.map(["1", "2"], seat => send_on(seat, "DRAW {seat} draw-key-{seat}"))
    })

    expect draws.sorted() == ["OK cards 4C", "OK cards 5C"]
    threes = if draws[0] == "OK cards 4C" { "3D,3H/-" } else { "-/3D,3H" }
    expect send("TABLE") == "OK table up=9C frozen=no threes={threes}"
  })
}

test "without OPEN, a red three is like any other card" {
  with_server(() => {
    set_up(["LOAD CANASTA"])
    expect status_after("TEACH 3H AS / KS PILE 3D 9C")
      == "OK playing hands=2,1 waiting=1,2 pile=105"
    expect send("TABLE") == "OK table up=- frozen=no threes=-/-"
    expect send("TAKE 1 seat-one-3") == "OK cards 3H AS"
    for seat in ["2", ""] { expect send("DRAW {seat} draw-0004") == "OK cards 3D" }
    expect send("TABLE") == "OK table up=- frozen=no threes=-/-"
  })
}
