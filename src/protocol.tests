const vocabulary: List<Text> = "STATUS DECK LOAD REMOVE SHUFFLE TEACH TAKE DRAW JAM HARD CLEAR PILE / AS JK*999 PACK * 0 1 1000 mabel-key".words()
  .map(word => copy word)

test "any line is either parsed or refused" (noise: List<u8>, picks: List<u8>) {
  line = picks.map(pick => vocabulary[pick % vocabulary.size]).join(" ")
  _ = parse(each(noise, copy line.bytes, concat([line, noise]))) catch _ { return }
}
