// Parses a line into a command. README.md describes each one.
import ./cards { Card, Deck, max_cards }
import ./deal { PickupKey }
import ./machine { JamKind, PlannedJam }
import ./refusal { Refusal }
import ./request { Count, Hand, Request }

pub type Command =
  | status
  | declare(Deck)
  | load(List<Card>)
  | remove(List<Card>)
  | unload
  | deal(Request)
  | wait
  | stop
  | plan_jam(PlannedJam?)
  | clear_jam
  | clear_jam_and_lose_card
  | take_hand(seat: Size, key: PickupKey)
  | draw(seat: Size?, key: PickupKey)
  | show_table
  | show_draws_left
  | end_play

pub fn parse(line: [u8]) -> Command {
  claim never panics

  text = line.utf8() else fail Refusal.unknown_command
  words = text.words().list()
  verb = words.first() else fail Refusal.unknown_command
  arguments = words[1..]
  match verb.upper_ascii() {
    "STATUS" => without_arguments(:status, arguments)
    "DECK" => :declare(parse_cards(arguments))
    "LOAD" => :load(parse_cards(arguments))
    "REMOVE" => :remove(parse_cards(arguments))
    "UNLOAD" => without_arguments(:unload, arguments)
    "SHUFFLE" => :deal(parse_deal(arguments, parse_shuffle))
    "TEACH" => :deal(parse_deal(arguments, parse_teaching))
    "PLAY" => {
      [seats] = arguments else fail Refusal.bad_arguments
      :deal(Request.canasta(parse_count(seats)))
    }
    "WAIT" => without_arguments(:wait, arguments)
    "STOP" => without_arguments(:stop, arguments)
    "JAM" => :plan_jam(parse_jam(arguments))
    "CLEAR" => match arguments {
      [] => :clear_jam
      [word] if word.equals_no_case_ascii("LOST") => :clear_jam_and_lose_card
      else => fail Refusal.bad_arguments
    }
    "TAKE" => {
      [seat, key] = arguments else fail Refusal.bad_arguments
      :take_hand(parse_seat(seat), parse_key(key))
    }
    "DRAW" => match arguments {
      [key] => :draw(none, parse_key(key))
      [seat, key] => :draw(parse_seat(seat), parse_key(key))
      else => fail Refusal.bad_arguments
    }
    "TABLE" => without_arguments(:show_table, arguments)
    "LEFT" => without_arguments(:show_draws_left, arguments)
    "END" => without_arguments(:end_play, arguments)
    else => fail Refusal.unknown_command
  }
}

fn without_arguments(command: Command, arguments: [Str]) -> Command {
  if not arguments.is_empty() { fail Refusal.bad_arguments }
  command
}

// Reads a list of at least one card.
fn parse_cards(words: [Str]) -> List<Card> {
  if words.is_empty() { fail Refusal.bad_arguments }
  cards.parse_list(words)
}

// Reads a deal whose last word may be `OPEN`.
fn parse_deal(words: [Str], parse_rest: fn([Str]) -> Request fails Refusal) -> Request {
  is_opened = words.last() is some(word) and word.equals_no_case_ascii("OPEN")
  Request { ..parse_rest(if is_opened { words[..words.size - 1] } else { words }), is_opened }
}

fn parse_shuffle(words: [Str]) -> Request {
  [seats, cards_each] = words else fail Refusal.bad_arguments
  Request.shuffle(parse_count(seats), parse_count(cards_each))
}

// Reads hands with `/` between them, and then optionally `PILE` and the top of the draw pile.
fn parse_teaching(words: [Str]) -> Request {
  pile_at = words.find_where(word => word.equals_no_case_ascii("PILE")) else words.size
  pile_top = if pile_at < words.size { parse_cards(words[pile_at + 1..]) } else { List<Card>() }
  var hands = List<Hand>(), total = pile_top.size
  for hand_words in words[..pile_at].split_where(word => word == "/") {
    hand = parse_cards(hand_words)
    total += hand.size
    if total > max_cards { fail Refusal.too_many_cards }
    hands.push(hand)
  }

  Request.teaching(hands, pile_top)
}

fn parse_jam(words: [Str]) -> PlannedJam? {
  match words {
    [word] if word.equals_no_case_ascii("OFF") => none
    [name, number] => {
      kind = JamKind.from_name(name.lower_ascii()) else fail Refusal.bad_arguments
      after = number.parse_digits(10) else fail Refusal.bad_arguments
      PlannedJam { kind, after: Size.of(after) else fail Refusal.bad_arguments }
    }
    else => fail Refusal.bad_arguments
  }
}

fn parse_count(word: Str) -> Count {
  number = word.parse_digits(10) else fail Refusal.bad_arguments
  Count.of(number) else fail Refusal.bad_arguments
}

// The protocol numbers seats from 1.
fn parse_seat(word: Str) -> Size { parse_count(word) - 1 }

fn parse_key(word: Str) -> PickupKey { PickupKey.of(word) else fail Refusal.bad_key }
