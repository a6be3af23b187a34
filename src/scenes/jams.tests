// Planning a jam with JAM, and recovering from it.
import server/scenarios { wait }
import ./remote { deal_canasta, refusal_of, send, set_up, status_after, with_server }

with scenarios

test "a soft jam is retried without help" {
  with_server(() => {
    set_up(["LOAD CANASTA", "JAM SOFT 3", "SHUFFLE 4 11"])
    wait(1s)
    expect send("STATUS").ends_with(" retries=1")
    expect send("WAIT").starts_with("OK playing ")
  })
}

test "a hard jam stops everything until it's cleared, and then the deal begins again" {
  with_server(() => {
    set_up(["LOAD CANASTA", "JAM HARD 250"])
    expect status_after("TEACH AS AS / KH JK") == "OK jammed pass=3/6 fed=34/108 retries=0"
    for request in ["STOP", "UNLOAD", "SHUFFLE 4 11"] { expect refusal_of(request) == "jammed" }
    expect refusal_of("TAKE 1 mabel-key") == "not_in_play"

    expect send("CLEAR") == "OK reading pass=1/6 fed=0/108 retries=0"
    expect refusal_of("CLEAR") == "not_jammed"
    set_up(["WAIT"])
    expect send("TAKE 2 mabel-key") == "OK cards KH JK"
  })
}

test "a card that's lost while clearing a jam is noticed" {
  with_server(() => {
    set_up(["LOAD CANASTA", "JAM HARD 541"])
    expect status_after("TEACH AS QH / KH JK") == "OK jammed pass=6/6 fed=1/108 retries=0"
    expect send("CLEAR LOST") == "OK reading pass=1/6 fed=0/107 retries=0"
    expect send("WAIT") == "OK mismatch hopper=107 deck=108 missing=QH extra=-"
  })
}

test "a planned jam can be called off" {
  with_server(() => {
    for request in ["JAM", "JAM HARD", "JAM HARD -1", "JAM BIG 1", "CLEAR ALL"] {
      expect refusal_of(request) == "bad_arguments"
    }

    set_up(["JAM HARD 0", "JAM OFF"])
    deal_canasta()
  })
}

test "a new jam replaces the planned one, and waits through later deals" {
  with_server(() => {
    // Each of these deals moves six cards.
    set_up(["DECK AS KH", "LOAD AS KH", "JAM HARD 0", "JAM HARD 9"])
    expect status_after("SHUFFLE 1 1") == "OK playing hands=1 waiting=1 pile=1"
    set_up(["END"])
    expect status_after("SHUFFLE 1 1") == "OK jammed pass=2/3 fed=1/2 retries=0"
  })
}

test "retries are counted through a CLEAR, and afresh in the next deal" {
  with_server(() => {
    set_up(["LOAD CANASTA", "JAM SOFT 0", "SHUFFLE 4 11"])
    wait(1s)
    set_up(["JAM HARD 0", "WAIT"])
    expect send("CLEAR") == "OK reading pass=1/6 fed=0/108 retries=1"
    set_up(["STOP"])
    expect send("SHUFFLE 4 11") == "OK reading pass=1/6 fed=0/108 retries=0"
  })
}
