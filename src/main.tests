// These tests run the real main on a simulated network and clock.
import tasks
import server/scenarios { checkpoint, send_sigterm, wait, write_bytes }

with scenarios

fn with_server(scenario: fn()) {
  scenarios.run(main, settings: ["--listen", "127.0.0.1:8090"], scenario)
}

// Sends a request on the named connection, which stays open, and returns the reply.
fn send_on(connection: Str, request: Str) -> Text {
  write_bytes(connection, "{request}\n", 1m).bytes().utf8_lossy().trim_end()
}

fn send(request: Str) -> Text { send_on("remote", request) }

// Sends a request that should be refused, and returns the refusal's name.
fn refusal_of(request: Str) -> Text {
  reply = send(request)
  ["ERR", name, ..] = reply.words().list() else return reply
  name
}

test "remotes share one hopper, which can't be overfilled" {
  with_server(() => {
    expect send("STATUS") == "OK idle hopper=0 deck=108"
    expect send("load canasta") == "OK idle hopper=108 deck=108"
    expect refusal_of("LOAD JK*893") == "too_many_cards"
    expect send_on("other", "LOAD JK*892") == "OK idle hopper=1000 deck=108"
  })
}

test "a deck is declared, and cards are taken out all together or not at all" {
  with_server(() => {
    expect send("DECK PACK JK") == "OK idle hopper=0 deck=53"
    expect send("LOAD AS AS KH") == "OK idle hopper=3 deck=53"
    expect refusal_of("REMOVE AS KH KH") == "not_in_hopper"
    expect send("REMOVE AS") == "OK idle hopper=2 deck=53"
    expect send("UNLOAD") == "OK idle hopper=0 deck=53"
  })
}

test "a mistyped argument changes nothing, and the connection stays open" {
  with_server(() => {
    expect refusal_of("LOAD AS 1S") == "bad_card"
    expect refusal_of("LOAD") == "bad_arguments"
    expect refusal_of("STATUS now") == "bad_arguments"
    expect send("STATUS") == "OK idle hopper=0 deck=108"
  })
}

test "a line that isn't a command closes the connection, and the lines after it aren't run" {
  with_server(() => {
    reply = write_bytes("stranger", "HELLO\nLOAD AS\n", 1s)
    expect reply.bytes() == "ERR unknown_command That isn't a command.\n"
    expect reply.is_closed()
    expect send_on("long", "LOAD{" AS".repeat(3_000)}") == "ERR line_too_long The line is too long."
    expect send("STATUS") == "OK idle hopper=0 deck=108"
  })
}

test "a shuffle reads, sorts and delivers, and the hopper is shut meanwhile" {
  with_server(() => {
    _ = send("LOAD CANASTA")
    expect send("SHUFFLE 4 11") == "OK reading pass=1/6 fed=0/108"
    wait(3s)
    expect send("STATUS").starts_with("OK sorting pass=2/6 ")
    for request in ["LOAD AS", "REMOVE AS", "UNLOAD", "DECK PACK", "SHUFFLE 2 15"] {
      expect refusal_of(request) == "busy"
    }

    expect send("WAIT") == "OK playing hands=11,11,11,11 waiting=1,2,3,4 pile=64"
    expect refusal_of("STOP") == "not_dealing"
  })
}

test "a wrong stack is reported, and is dealt once it has been put right" {
  with_server(() => {
    _ = send("LOAD 7H CANASTA 2C 7H")
    _ = send("REMOVE JK QS JK")
    _ = send("SHUFFLE 2 15")
    expect send("WAIT") == "OK mismatch hopper=108 deck=108 missing=QS,JK*2 extra=2C,7H*2"
    expect send("REMOVE 2C 7H*2") == "OK idle hopper=105 deck=108"
    _ = send("LOAD QS JK")
    _ = send("SHUFFLE 2 15")
    expect send("WAIT") == "OK mismatch hopper=107 deck=108 missing=JK extra=-"
    _ = send("LOAD JK")
    _ = send("SHUFFLE 2 15")
    expect send("WAIT") == "OK playing hands=15,15 waiting=1,2 pile=78"
  })
}

test "hands that the deck can't fill are refused at once" {
  with_server(() => {
    expect refusal_of("SHUFFLE 10 11") == "deck_too_small"
    for arguments in ["0 11", "4 0", "4", "4 -1", "4 99999999999999999999", "4 11 1"] {
      expect refusal_of("SHUFFLE {arguments}") == "bad_arguments"
    }
  })
}

test "a stop puts every card back, and answers a remote that's waiting" {
  with_server(() => {
    _ = send("LOAD CANASTA")
    _ = send("SHUFFLE 4 11")
    replies = tasks.all(
      () => send_on("other", "WAIT"),
      () => {
        wait(5s)
        send("STOP")
      },
    )
    expect replies == ("OK idle hopper=108 deck=108", "OK idle hopper=108 deck=108")
  })
}

test "when two remotes ask for a deal at once, only one starts" {
  with_server(() => {
    _ = send("LOAD CANASTA")
    replies =
      simulate(only: [], () => tasks.map(["ann", "bob"], name => send_on(name, "SHUFFLE 4 11")))
    expect replies.sorted() == ["ERR busy The machine is dealing.", "OK reading pass=1/6 fed=0/108"]
  })
}

test "a shutdown answers a remote that's waiting, and doesn't wait for the deal" {
  with_server(() => {
    _ = send("LOAD CANASTA")
    _ = send("SHUFFLE 4 11")
    since = checkpoint()
    (reply, _) = tasks.all(
      () => send_on("other", "WAIT"),
      () => {
        wait(100ms)
        send_sigterm()
      },
    )
    expect reply.starts_with("OK reading ")
    expect since.exit_codes() == [0]
    expect checkpoint().at - since.at < 2000
  })
}
