test "no line makes the parser panic" (verb: Verb, words: [Text], noise: [u8]) {
  _ = parse(concat(["{verb.name} r {words.join(" ")}", noise])) catch _ { return }
}

test "a number that's huge or oddly written is refused" {
  number = each(
    "99999999999999999999",
    "9223372036854775807",
    "-9223372036854775808",
    "1e99",
    "nan",
    ".",
    "0x40",
  )
  line = each(
    "NEW r # 16",
    "NEW r 4000 #",
    "RIDER r a # 20",
    "RIDER r a 400 #",
    "PACE r #",
    "TURNS r a:#",
    "LAP r 1 #",
    "LIMIT r a 1 #",
    "FASTEST r #",
  )
  expect parse(line.replace("#", number)) fails Refusal { kind: :usage, .. }
}
