// Lets tests write cards, and compare them, by their codes.
import ./cards { Card }

// Reads a list such as "AS KH*2 JK".
pub fn cards_from(text: Str) -> List<Card> { cards.parse_list(text.words().list()) }

// This is the same for two lists that have the same cards, in any order.
pub fn sorted_codes(list: [Card]) -> List<Text> { list.map(card => card.code()).sorted() }
