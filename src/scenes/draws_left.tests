// LEFT, and how its count goes down.
import tasks
import server/scenarios
import ./remote {
  open_with_pile, pick_up, refusal_of, send, send_on, set_up, status_after, with_server,
}

with scenarios

test "LEFT counts down in play, and only for a new draw" {
  with_server(() => {
    set_up(["LOAD CANASTA"])
    expect refusal_of("LEFT") == "not_in_play"
    set_up(["JAM HARD 647"])
    expect status_after("SHUFFLE 4 11") == "OK jammed pass=6/6 fed=107/108 retries=0"
    expect refusal_of("LEFT") == "not_in_play"
    expect status_after("CLEAR") == "OK playing hands=11,11,11,11 waiting=1,2,3,4 pile=64"
    expect send("left") == "OK left draws=64"
    expect refusal_of("LEFT 1") == "bad_arguments"

    _ = pick_up("TAKE 1 seat-one-1")
    expect send("LEFT") == "OK left draws=64"
    for _ in 0..2 {
      _ = pick_up("DRAW draw-0001")
      expect send("LEFT") == "OK left draws=63"
    }

    set_up(["END"])
    expect refusal_of("LEFT") == "not_in_play"
  })
}

test "LEFT counts a red three as a draw only in a game that wasn't opened" {
  with_server(() => {
    teaching = "TEACH KH 3H / 9S 7C PILE JK 8D 4C 3D 3H QS 3D 5H"
    set_up(["LOAD CANASTA"])
    expect status_after("{teaching} OPEN") == "OK playing hands=2,2 waiting=1,2 pile=101"
    for name in ["remote", "other"] { expect send_on(name, "LEFT") == "OK left draws=98" }
    expect refusal_of("DRAW 3 draw-0002") == "no_such_seat"
    expect send("LEFT") == "OK left draws=98"
    expect send("TABLE") == "OK table up=JK,8D frozen=yes threes=3H/-"

    expect send("DRAW 2 draw-0002") == "OK cards QS"
    expect send("LEFT") == "OK left draws=97"
    expect send("STATUS") == "OK playing hands=2,2 waiting=1,2 pile=98"
    expect send("DRAW 1 draw-0003") == "OK cards 5H"
    expect send("LEFT") == "OK left draws=96"
    set_up(["END"])

    expect status_after(teaching) == "OK playing hands=2,2 waiting=1,2 pile=104"
    expect send("LEFT") == "OK left draws=104"
  })
}

test "an empty pile has no draws left" {
  with_server(() => {
    open_with_pile("7D 3D 2C")
    expect send("LEFT") == "OK left draws=2"
    expect send("DRAW 1 draw-0004") == "OK cards 7D"
    expect send("LEFT") == "OK left draws=1"
    expect send("DRAW 2 draw-0005") == "OK cards 2C"
    expect send("LEFT") == "OK left draws=0"
    expect refusal_of("DRAW 1 draw-0006") == "pile_empty"
  })
}

test "LEFT doesn't show that the bottom card is a red three, until there's no other" {
  with_server(() => {
    open_with_pile("7D 2C 3D")
    expect send("LEFT") == "OK left draws=2"
    expect send("DRAW 1 draw-0004") == "OK cards 7D"
    expect send("LEFT") == "OK left draws=1"
    expect send("DRAW 2 draw-0005") == "OK cards 2C"
    expect send("LEFT") == "OK left draws=1"
    expect send("DRAW 1 draw-0006") == "OK cards -"
    expect send("LEFT") == "OK left draws=0"
  })
}

test "when two seats draw and ask at once, each count includes that seat's own draw" {
  with_server(() => {
    open_with_pile("7D 3D 2C")
    replies = simulate(only: [], () => {
      tasks.map(["1", "2"], seat => {
        (send_on(seat, "DRAW {seat} draw-key-{seat}"), send_on(seat, "LEFT"))
      })
    })

    [second, first] = replies.sorted() else panic("there are two seats")
    expect first.0 == "OK cards 7D" and first.1 is "OK left draws=1" | "OK left draws=0"
    expect second == ("OK cards 2C", "OK left draws=0")
  })
}
