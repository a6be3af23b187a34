// Why a request can be refused. The reply gives the name, and then a sentence for a remote to show.
pub table Refusal | sentence: Str {
  unknown_command | "That isn't a command."
  line_too_long   | "The line is too long."
  server_full     | "The server has too many connections."
  bad_arguments   | "The command needs different arguments."
  bad_card        | "Write cards as AS, 10H, JK*4, PACK or CANASTA."
  too_many_cards  | "The machine can't hold that many cards."
  not_in_hopper   | "Those cards aren't all in the hopper."
  not_in_deck     | "The deck doesn't have all of those cards."
  deck_too_small  | "The deck is too small for those hands."
  no_such_seat    | "No hand was dealt to that seat."
  seat_needed     | "Say which seat is drawing."
  hand_taken      | "Someone else has taken that hand."
  key_in_use      | "That key has already been used, so draw with a new one."
  pile_empty      | "The draw pile is empty."
  busy            | "The machine is dealing."
  jammed          | "A card is stuck, and has to be cleared."
  not_jammed      | "No card is stuck."
  in_play         | "A game is being played."
  not_dealing     | "The machine isn't dealing."
  not_in_play     | "No cards have been dealt."
  bad_key         | "A key has to be 8 to 64 bytes long."
}
