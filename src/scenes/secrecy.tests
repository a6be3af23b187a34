// A remote tries to find out cards that aren't its own.
import server/scenarios { wait }
import ./remote {
  begin_game, deal_canasta, pick_up, refusal_of, send, send_on, set_up, status_after, with_server,
}

with scenarios

// Mabel takes the first hand and the top of the pile. Walter then tries every command, during the
// game and after it, and these are his replies.
fn replies_to_walter(deck: Str, teaching: Str, mabels_key: Str) -> List<Text> {
  set_up(["UNLOAD", "DECK {deck}", "LOAD {deck}"])
  begin_game(teaching)
  for request in ["TAKE 1", "DRAW 1"] { _ = pick_up("{request} {mabels_key}") }

  var probes = List<Text>()
  for verb in ["DECK", "LOAD", "REMOVE", "TEACH", "TEACH 2C PILE"] {
    for card in deck.words() { probes.push("{verb} {card}") }
  }

  probes.append(["STATUS", "TABLE", "LEFT", "WAIT"])
  probes.append(["UNLOAD", "SHUFFLE 1 1", "STOP", "CLEAR", "CLEAR LOST"])
  for request in ["TAKE 1", "TAKE 2", "TAKE 3", "DRAW", "DRAW 2"] {
    probes.push("{request} walter-key")
  }

  probes.append(["TABLE", "LEFT", "JAM HARD 0", "END", "SHUFFLE 1 1", "WAIT", "CLEAR LOST", "WAIT"])
  probes.map(probe => send_on("walter", probe))
}

// Finds out the first card in a hopper that holds the deck, by losing it. It goes back in last.
fn spy_on_first_card() -> Text {
  set_up(["JAM HARD 0", "SHUFFLE 1 1", "WAIT"])
  missing = status_after("CLEAR LOST").words().get(4) else panic("there was no mismatch")
  card = missing.trim_prefix("missing=")
  set_up(["LOAD {card}"])
  copy card
}

// ## During play

test "during play, the cards can't be changed, dealt again or probed for" {
  with_server(() => {
    deal_canasta()
    for request in ["LOAD AS", "REMOVE AS*3", "UNLOAD", "DECK PACK", "SHUFFLE 2 15"] {
      expect refusal_of(request) == "in_play"
    }

    // The refusal is the same whether the cards are in a hand, or aren't even in the deck.
    held = pick_up("TAKE 1 walter-key").join(" ")
    for named in [held, "AS", "AS*3", "AS / KH PILE JK"] {
      expect refusal_of("TEACH {named}") == "in_play"
    }

    expect refusal_of("TAKE 5 mabel-key") == "no_such_seat"
    expect refusal_of("TAKE 1 short") == "bad_key"
  })
}

test "nothing that a player is told depends on another's cards or key" {
  with_server(() => {
    deck = "AS KH 2C 3D 4H JK"
    replies = replies_to_walter(deck, "TEACH AS / 2C PILE KH 3D 4H JK", "mabel-key")
    expect replies.filter(reply => reply.starts_with("OK cards"))
      == ["OK cards 2C", "OK cards 3D", "OK cards 3D"]
    expect replies_to_walter(deck, "TEACH JK / 2C PILE 4H 3D AS KH", "another-key") == replies
  })
}

test "an opened game doesn't show where a red three was, or what replaced it" {
  with_server(() => {
    deck = "AS KH 2C 3D 3H 4H 5H 9C QS JK"
    replies = replies_to_walter(deck, "TEACH 3D AS / 2C PILE 9C KH 3H 4H QS OPEN", "mabel-key")
    expect replies.has("OK table up=9C frozen=no threes=3D,3H/-") and replies.has("OK cards QS")
    expect replies_to_walter(deck, "TEACH JK 3D / 2C PILE 9C 3H 5H AS QS OPEN", "another-key")
      == replies
  })
}

test "an opened game doesn't show where a red three is in the pile" {
  with_server(() => {
    deck = "AS KH 9C 4H 5H QS 3D"
    expect replies_to_walter(deck, "TEACH AS / KH PILE 9C 4H 5H QS 3D OPEN", "mabel-key")
      == replies_to_walter(deck, "TEACH AS / KH PILE 9C 4H 5H 3D QS OPEN", "mabel-key")
  })
}

// ## From the hopper, afterwards

test "losing a card after a game doesn't show who held it" {
  with_server(() => {
    var reports = List<Text>()
    for hands in ["AS / KH", "KH / AS"] {
      set_up(["UNLOAD", "DECK AS KH", "LOAD AS KH"])
      begin_game("TEACH {hands}")
      _ = pick_up("TAKE 1 mabel-key")
      for request in ["END", "JAM HARD 0", "SHUFFLE 2 1", "WAIT", "CLEAR LOST"] {
        expect send_on("snoop", request).starts_with("OK ")
      }

      reports.push(send_on("snoop", "WAIT"))
    }

    expect reports[0].starts_with("OK mismatch hopper=1 ")
    expect reports[0] == reports[1]
  })
}

test "a lesson that was interrupted can't be read out of the hopper" {
  with_server(() => {
    set_up(["LOAD CANASTA", "TEACH KH 7D / QC JK"])
    wait(11s)
    expect send("STATUS").starts_with("OK delivering ")
    set_up(each("STOP", "JAM HARD 0,WAIT,CLEAR,STOP").split(',').list())
    expect [spy_on_first_card(), spy_on_first_card(), spy_on_first_card()] == ["AC", "2C", "3C"]
  })
}
