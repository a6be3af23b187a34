// Scenes of the server as a whole: its connections, its shutdown and one long session. Those of its
// commands are in scenes/, with a file for each topic.
import server/scenarios { checkpoint, send_sigterm, wait, write_bytes }
import ./scenes/remote {
  deal_canasta, next_reply, queue, refusal_of, send, send_on, set_up, status_after, with_server,
}

with scenarios

// ## Connections

test "a mistyped argument changes nothing, and the connection stays open" {
  with_server(() => {
    expect refusal_of("LOAD AS 1S") == "bad_card"
    expect refusal_of("LOAD") == "bad_arguments"
    expect refusal_of("STATUS now") == "bad_arguments"
    expect refusal_of("TABLE 1") == "bad_arguments"
    expect send("STATUS") == "OK idle hopper=0 deck=108"
  })
}

test "a line that isn't a command closes the connection, and the lines after it aren't run" {
  with_server(() => {
    reply = write_bytes("stranger", "HELLO\nLOAD AS\n", 1s)
    expect reply.bytes() == "ERR unknown_command That isn't a command.\n"
    expect reply.is_closed()
    expect send_on("long", "LOAD{" AS".repeat(3_000)}") == "ERR line_too_long The line is too long."
    expect send("STATUS") == "OK idle hopper=0 deck=108"
  })
}

test "a connection that's silent or stalled is closed, and the game goes on" {
  with_server(() => {
    deal_canasta()
    expect not write_bytes("stalled", "END", 25s).is_closed()
    expect write_bytes("stalled", "", 10s).is_closed()
    wait(230m)
    expect not write_bytes("remote", "", 1s).is_closed()
    wait(20m)
    expect write_bytes("remote", "", 1s).is_closed()
    expect send_on("other", "STATUS") == "OK playing hands=11,11,11,11 waiting=1,2,3,4 pile=64"
  })
}

// ## Shutting down

table Button | request: Str {
  wait       | "WAIT"
  status     | "STATUS"
  stop       | "STOP"
  deal       | "SHUFFLE 4 11"
  jam        | "JAM HARD 0"
  clear      | "CLEAR"
  draw       | "DRAW mabel-key"
}

type Presses = List<Button> where it.size <= 12

test "a shutdown promptly answers every request that has arrived" (ann: Presses, bob: Presses) {
  with_server(() => {
    set_up(["LOAD CANASTA", "SHUFFLE 4 11"])
    remotes = [("ann", ann), ("bob", bob)]

    // The first WAIT holds up the other requests until the shutdown.
    for (name, presses) in remotes {
      queued = presses.map(button => "{button.request}\n").join("")
      expect write_bytes(name, "WAIT\n{queued}", 100ms).bytes().is_empty()
    }

    since = checkpoint()
    send_sigterm()
    expect since.exit_codes() == [0]
    expect checkpoint().at - since.at < 2000
    for (name, presses) in remotes {
      replies = scenarios.write_bytes_until(name, "", 1s, reply => reply.is_closed())
      expect replies.bytes().utf8_lossy().count("\n") == 1 + presses.size
    }
  })
}

// ## One server, from a mismatch to a third game

test "each step of a long session leaves the machine ready for the next" {
  with_server(() => {
    // An empty hopper is a mismatch, which stays until the deck is changed.
    mismatch = "OK mismatch hopper=0 deck=4 missing=KH*2,AS,JK extra=-"
    expect send("DECK AS KH*2 JK") == "OK idle hopper=0 deck=4"
    expect send("SHUFFLE 1 1") == "OK reading pass=1/3 fed=0/0 retries=0"
    expect send("WAIT") == mismatch
    expect refusal_of("REMOVE AS") == "not_in_hopper"
    expect refusal_of("SHUFFLE 5 1") == "deck_too_small"
    for request in ["JAM OFF", "STATUS"] { expect send(request) == mismatch }
    expect send("DECK AS KH") == "OK idle hopper=0 deck=2"

    // Losing a spare card in a jam leaves just the deck.
    set_up(["LOAD JK AS KH", "JAM HARD 0"])
    expect status_after("TEACH KH / AS") == "OK jammed pass=1/3 fed=0/3 retries=0"
    expect send("CLEAR LOST") == "OK reading pass=1/3 fed=0/2 retries=0"
    expect send("WAIT") == "OK playing hands=1,1 waiting=1,2 pile=0"

    // A key is case-sensitive, and may take more than one hand.
    expect send("TAKE 1 Seat-Key-1") == "OK cards KH"
    expect refusal_of("TAKE 1 seat-key-1") == "hand_taken"
    expect send("TAKE 2 Seat-Key-1") == "OK cards AS"

    // A blank line closes its connection, so the END behind it doesn't run.
    reply = write_bytes("other", "\nEND\n", 1s)
    expect reply.bytes() == "ERR unknown_command That isn't a command.\n" and reply.is_closed()
    expect send("STATUS") == "OK playing hands=1,1 waiting=- pile=0"
    set_up(["END", "UNLOAD"])

    // This opening uses up the whole pile.
    set_up(["DECK 3D JK 9C 3H AS", "LOAD AS 3H 9C JK 3D"])
    expect status_after("TEACH 3D PILE JK 9C 3H AS OPEN") == "OK playing hands=1 waiting=1 pile=0"
    expect send("TABLE") == "OK table up=JK,9C frozen=yes threes=3D,3H"
    expect send("LEFT") == "OK left draws=0"
    expect refusal_of("DRAW 1 draw-0001") == "pile_empty"

    // A key's size is in bytes, and this letter has two.
    for letters in [3, 33] {
      expect refusal_of("TAKE 1 {"é".repeat(letters)}") == "bad_key"
    }

    expect send("TAKE 1 éééé") == "OK cards AS"

    // One waiter hangs up while the cards are moving, and the other still hears of the halt.
    set_up(["END", "SHUFFLE 2 2"])
    for name in ["remote", "third"] { queue(name, ["WAIT"]) }
    scenarios.close("remote")
    expect next_reply("third") == "OK playing hands=2,2 waiting=1,2 pile=1"
  })
}
