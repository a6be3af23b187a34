// The helpers that the scenes share. A scene runs the real main on a simulated network and clock,
// and plays the part of its remotes.
import server/scenarios { write_bytes }
import ../main

// ## Starting the server

pub fn with_server(scenario: fn()) {
  scenarios.run(main.main, settings: ["--listen", "127.0.0.1:8090"], scenario)
}

pub fn with_card_time(card_time: Str, scenario: fn()) {
  scenarios.run(
    main.main,
    settings: ["--listen", "127.0.0.1:8090", "--card-time", card_time],
    scenario,
  )
}

// ## One request at a time

// Sends a request on the named connection, which stays open, and returns the reply.
pub fn send_on(connection: Str, request: Str) -> Text {
  write_bytes(connection, "{request}\n", 1m).bytes().utf8_lossy().trim_end()
}

pub fn send(request: Str) -> Text { send_on("remote", request) }

// Sends each request in turn, and expects it to be accepted.
pub fn set_up(requests: [Str]) {
  for request in requests { expect send(request).starts_with("OK ") }
}

// Sends a request that should be refused, and returns the refusal's name.
pub fn refusal_of(request: Str) -> Text {
  reply = send(request)
  ["ERR", name, ..] = reply.words().list() else return reply
  name
}

// ## Several requests in one write

// Sends the requests in one write. The first has to be one that isn't answered yet.
pub fn queue(connection: Str, requests: [Str]) {
  expect write_bytes(connection, "{requests.join("\n")}\n", 10ms).bytes().is_empty()
}

// Sends the text in one write, and reads until that many replies have come.
pub fn exchange(connection: Str, text: Str, count: Int) -> List<Text> {
  replies = scenarios.write_bytes_until(connection, text, 5m, reply => {
    reply.bytes().count(byte => byte == '\n') >= count
  })

  replies.bytes().utf8_lossy().lines().map(line => copy line)
}

pub fn next_reply(connection: Str) -> Text { exchange(connection, "", 1).join("\n") }

// ## Deals and games

// Sends a request that starts a deal, and returns the status once the machine has halted.
pub fn status_after(request: Str) -> Text {
  expect send(request).starts_with("OK reading ")
  send("WAIT")
}

// Sends a request that starts a deal, and waits until the hands are out.
pub fn begin_game(request: Str) { expect status_after(request).starts_with("OK playing ") }

pub fn deal_canasta() {
  set_up(["LOAD CANASTA"])
  expect status_after("SHUFFLE 4 11") == "OK playing hands=11,11,11,11 waiting=1,2,3,4 pile=64"
}

// Opens a game of seven cards, and leaves 7D, 3D and 2C in the pile, in the order given.
pub fn open_with_pile(pile: Str) {
  set_up(["UNLOAD", "DECK AS KS 9C 7D 2C 3H 3D", "LOAD 3D 3H 2C 7D 9C KS AS"])
  expect status_after("TEACH AS / KS PILE 3H 9C {pile} OPEN")
    == "OK playing hands=1,1 waiting=1,2 pile=3"
}

// Sends a TAKE or a DRAW, and returns the cards.
pub fn pick_up(request: Str) -> List<Text> {
  reply = send(request).strip_prefix("OK cards ") else panic("{request} gave no cards")
  reply.words().map(word => copy word)
}

// Takes every hand and draws the whole pile.
pub fn pick_up_all(seats: Int, pile_size: Int) -> List<Text> {
  var all = List<Text>()
  for seat in 1..=seats { all.append(pick_up("TAKE {seat} seat-key-{seat}")) }
  for depth in 0..pile_size { all.append(pick_up("DRAW draw-key-{depth}")) }
  all
}
