// The status line, which is the reply to most commands, and the lines for TABLE and LEFT. Anyone
// may see these, so secrecy.stet proves that they give away no card during play.
import ./cards { Card }
import ./machine { Machine }
import ./opening { LaidThree }
import ./refusal { Refusal }
import ./run { Progress }

pub fn line(machine: Machine) -> Text {
  match machine.phase {
    :idle(hopper) => "idle hopper={hopper.size} deck={machine.deck.size}"
    :mismatch(hopper, report) => {
      differences = "missing={tally(report.missing)} extra={tally(report.extra)}"
      "mismatch hopper={hopper.size} deck={machine.deck.size} {differences}"
    }
    :running(run) => {
      progress = run.progress()
      "{progress.activity.name} {progress_fields(progress)} retries={machine.retries}"
    }
    :jammed(run, _) => "jammed {progress_fields(run.progress())} retries={machine.retries}"
    :playing(deal) => playing_line(deal.hand_sizes, deal.taken(), deal.pile_size())
  }
}

pub fn table_line(machine: Machine) -> Text {
  :playing(deal) = machine.phase else fail Refusal.not_in_play
  face_up_line(deal.upcards(), deal.threes(), deal.hand_sizes.size)
}

fn face_up_line(upcards: [Card], threes: [LaidThree], seat_count: Size) -> Text {
  up = with_commas(upcards.map(card => card.code()))
  frozen = if upcards.any(card => card.freezes()) { "yes" } else { "no" }
  by_seat = List.filled_by(seat_count, seat => {
    with_commas(threes.filter(three => three.seat == seat).map(three => three.card.code()))
  })

  "table up={up} frozen={frozen} threes={by_seat.join("/")}"
}

pub fn left_line(machine: Machine) -> Text {
  :playing(deal) = machine.phase else fail Refusal.not_in_play
  "left draws={deal.draws_left()}"
}

// This leaves out how full each pocket is, which would show where each card is going.
fn progress_fields(progress: Progress) -> Text {
  "pass={progress.pass}/{progress.passes} fed={progress.fed}/{progress.of}"
}

fn playing_line(hand_sizes: [Int], taken: [Bool], pile_size: Size) -> Text {
  var waiting = List<Text>()
  for seat, is_taken in taken {
    if not is_taken { waiting.push("{seat + 1}") }
  }

  sizes = hand_sizes.map(size => "{size}")
  "playing hands={with_commas(sizes)} waiting={with_commas(waiting)} pile={pile_size}"
}

// Lists cards as in `2C,QS*2`. They're in a fixed order, which says nothing about the stack's.
fn tally(list: [Card]) -> Text {
  var items = List<Text>()
  for card in cards.pack + [Card.joker] {
    copies = list.count(other => other == card)
    if copies > 0 {
      items.push(if copies == 1 { card.code() } else { "{card.code()}*{copies}" })
    }
  }

  with_commas(items)
}

fn with_commas(items: [Text]) -> Text {
  if items.is_empty() { "-" } else { items.join(",") }
}
