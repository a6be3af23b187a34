// WAIT, and which halt a remote hears of.
import tasks
import server/scenarios { checkpoint, send_sigterm, wait, write_bytes }
import ./remote { exchange, next_reply, queue, send, send_on, set_up, with_card_time, with_server }

with scenarios

// Another remote sends the requests in one write, and each has to be accepted.
fn send_burst(requests: [Str]) {
  for reply in exchange("other", "{requests.join("\n")}\n", requests.size) {
    expect reply.starts_with("OK ")
  }
}

// Returns the reply to a WAIT, when another remote's request is accepted as soon as the deal halts.
fn wait_overtaken_by(request: Str) -> Text {
  queue("other", ["WAIT", request])
  reply = send("WAIT")
  expect exchange("other", "", 2)[1].starts_with("OK ")
  reply
}

// ## What ends a WAIT

test "a stop puts every card back, and answers a remote that's waiting" {
  with_server(() => {
    set_up(["LOAD CANASTA", "SHUFFLE 4 11"])
    replies = tasks.all(
      () => send_on("other", "WAIT"),
      () => {
        wait(5s)
        send("STOP")
      },
    )
    expect replies == ("OK idle hopper=108 deck=108", "OK idle hopper=108 deck=108")
  })
}

test "a WAIT is answered after a minute, and the deal carries on" {
  with_card_time("7s", () => {
    set_up(["DECK AS*4", "LOAD AS*4", "SHUFFLE 1 1"])
    expect write_bytes("remote", "WAIT\n", 2m).bytes()
      == "OK delivering pass=3/3 fed=0/4 retries=0\n"
    expect send("WAIT") == "OK playing hands=1 waiting=1 pile=3"
  })
}

test "a shutdown answers a remote that's waiting, and doesn't wait for the deal" {
  with_server(() => {
    set_up(["LOAD CANASTA", "SHUFFLE 4 11"])
    since = checkpoint()
    (reply, _) = tasks.all(
      () => send_on("other", "WAIT"),
      () => {
        wait(100ms)
        send_sigterm()
      },
    )
    expect reply.starts_with("OK reading ")
    expect since.exit_codes() == [0]
    expect checkpoint().at - since.at < 2000
  })
}

test "a shutdown answers a remote that has pressed WAIT five times" {
  with_server(() => {
    set_up(["LOAD CANASTA", "SHUFFLE 4 11"])
    _ = write_bytes("remote", "WAIT\n".repeat(5), 100ms)
    send_sigterm()
    replies = scenarios.write_bytes_until("remote", "", 10s, reply => reply.is_closed())
    expect replies.bytes().utf8_lossy().count("OK ") == 5
  })
}

// ## When another remote acts straight after the halt

test "remotes that are waiting hear of a stop, even if a lesson begins straight afterwards" {
  with_server(() => {
    set_up(["LOAD CANASTA", "SHUFFLE 2 2"])
    for name in ["remote", "third"] { queue(name, ["WAIT"]) }
    replies = exchange("other", "STOP\nTEACH KH KH / 4C 5D\nWAIT\n", 2)
    expect replies.all(reply => reply.starts_with("OK "))
    for name in ["remote", "third"] { expect next_reply(name) == "OK idle hopper=108 deck=108" }
    expect send("STATUS").starts_with("OK reading ")

    expect send("WAIT") == "OK playing hands=2,2 waiting=1,2 pile=104"
    expect next_reply("other") == "OK playing hands=2,2 waiting=1,2 pile=104"
  })
}

test "a remote that's waiting hears of its own deal's stop, and not of the next one's" {
  with_server(() => {
    set_up(["LOAD CANASTA", "SHUFFLE 2 2"])
    queue("remote", ["WAIT"])
    send_burst(["STOP", "REMOVE QS", "PLAY 4", "STOP"])
    expect next_reply("remote") == "OK idle hopper=108 deck=108"
    expect send("STATUS") == "OK idle hopper=107 deck=108"
  })
}

test "a remote that's waiting hears of a mismatch that's put right at once" {
  with_server(() => {
    set_up(["LOAD CANASTA", "REMOVE QS", "SHUFFLE 2 2"])
    expect wait_overtaken_by("LOAD QS") == "OK mismatch hopper=107 deck=108 missing=QS extra=-"
  })
}

test "a remote that's waiting hears of a jam that's cleared at once, and a game that's ended" {
  with_server(() => {
    set_up(["LOAD CANASTA", "JAM HARD 150", "SHUFFLE 3 2"])
    expect wait_overtaken_by("CLEAR") == "OK jammed pass=2/6 fed=42/108 retries=0"
    expect wait_overtaken_by("END") == "OK playing hands=2,2,2 waiting=1,2,3 pile=102"
  })
}

// ## Every kind of halt, with random requests afterwards

// The ways in which a deal of AS KH 2C 3D can halt. A stop comes before anything else would.
table Halt | stack: Str    | jam: Str | status: Str {
  stop     | "AS KH 2C 3D" | "OFF"    | "idle hopper=4 deck=4"
  hard_jam | "AS KH 2C 3D" | "HARD 6" | "jammed pass=2/3 fed=2/4 retries=0"
  mismatch | "AS KH 2C JK" | "OFF"    | "mismatch hopper=4 deck=4 missing=3D extra=JK"
  finish   | "AS KH 2C 3D" | "OFF"    | "playing hands=1,1 waiting=1,2 pile=2"
  retried  | "AS KH 2C 3D" | "SOFT 6" | "playing hands=1,1 waiting=1,2 pile=2"
}

table Meddling | requests: Str {
  stop         | "STOP"
  clear        | "CLEAR"
  lose_card    | "CLEAR LOST"
  end          | "END"
  load         | "LOAD JK"
  take_hand    | "TAKE 1 walter-key"
  draw         | "DRAW walter-key"
  teach        | "TEACH AS KH"
  stopped_deal | "TEACH AS KH\nSTOP"
  jammed_deal  | "JAM HARD 1\nTEACH AS KH\nWAIT"
  whole_deal   | "TEACH AS KH\nWAIT"
}

type RemoteCount = Int where 1 <= it <= 3
type Burst = List<Meddling> where it.size <= 8
type Round { halt: Halt, waiting: RemoteCount, afterwards: Burst }
type Rounds = List<Round> where 1 <= it.size <= 3

test "however a deal halts, and whatever comes next, all who waited hear of that halt" (
  rounds: Rounds,
) {
  with_card_time("200ms", () => {
    for Round { halt, waiting, afterwards } in rounds {
      // The last round may have left the machine in any phase, so some of these are refused.
      _ = exchange("other", "CLEAR\nSTOP\nEND\n", 3)
      send_burst(["UNLOAD", "DECK AS KH 2C 3D", "LOAD {halt.stack}"])
      send_burst(["JAM {halt.jam}", "SHUFFLE 2 1"])

      // The meddler's requests follow its own STOP or WAIT, so they run as soon as the deal halts.
      first = if halt is :stop { "STOP" } else { "WAIT" }
      burst = "{first}\n{afterwards.map(meddling => "{meddling.requests}\n").join("")}"
      names = List.filled_by(waiting, number => "remote-{number}")
      if halt is not :stop { queue("other", burst.lines()) }
      for name in names { queue(name, ["WAIT"]) }
      replies = exchange("other", if halt is :stop { burst } else { "" }, burst.count("\n"))

      expect replies[0] == "OK {halt.status}"
      for name in names { expect next_reply(name) == "OK {halt.status}" }
    }
  })
}
