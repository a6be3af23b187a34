// These tests run the real main on a simulated network and clock.
import tasks
import server/scenarios { checkpoint, send_sigterm, write_bytes }

with scenarios

fn with_server(scenario: fn()) {
  scenarios.run(main, settings: ["--listen", "127.0.0.1:8090"], scenario)
}

// Sends a request on the named connection, which stays open, and returns the reply.
fn send_on(connection: Str, request: Str) -> Text {
  write_bytes(connection, "{request}\n", 1m).bytes().utf8_lossy().trim_end()
}

fn send(request: Str) -> Text { send_on("remote", request) }

// Sends a request that should be refused, and returns the refusal's name.
fn refusal_of(request: Str) -> Text {
  reply = send(request)
  ["ERR", name, ..] = reply.words().list() else return reply
  name
}

test "remotes share one hopper, which can't be overfilled" {
  with_server(() => {
    expect send("STATUS") == "OK idle hopper=0 deck=108"
    expect send("load canasta") == "OK idle hopper=108 deck=108"
    expect refusal_of("LOAD JK*893") == "too_many_cards"
    expect send_on("other", "LOAD JK*892") == "OK idle hopper=1000 deck=108"
  })
}

test "a deck is declared, and cards are taken out all together or not at all" {
  with_server(() => {
    expect send("DECK PACK JK") == "OK idle hopper=0 deck=53"
    expect send("LOAD AS AS KH") == "OK idle hopper=3 deck=53"
    expect refusal_of("REMOVE AS KH KH") == "not_in_hopper"
    expect send("REMOVE AS") == "OK idle hopper=2 deck=53"
    expect send("UNLOAD") == "OK idle hopper=0 deck=53"
  })
}

test "a mistyped argument changes nothing, and the connection stays open" {
  with_server(() => {
    expect refusal_of("LOAD AS 1S") == "bad_card"
    expect refusal_of("LOAD") == "bad_arguments"
    expect refusal_of("STATUS now") == "bad_arguments"
    expect send("STATUS") == "OK idle hopper=0 deck=108"
  })
}

test "a line that isn't a command closes the connection, and the lines after it aren't run" {
  with_server(() => {
    reply = write_bytes("stranger", "HELLO\nLOAD AS\n", 1s)
    expect reply.bytes() == "ERR unknown_command That isn't a command.\n"
    expect reply.is_closed()
    expect send_on("long", "LOAD{" AS".repeat(3_000)}") == "ERR line_too_long The line is too long."
    expect send("STATUS") == "OK idle hopper=0 deck=108"
  })
}

test "a shutdown doesn't wait for an idle remote" {
  with_server(() => {
    _ = send("STATUS")
    since = checkpoint()
    send_sigterm()
    expect since.exit_codes() == [0]
    expect checkpoint().at - since.at < 1000
  })
}
