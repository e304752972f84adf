import ./helpers { ask, is_ok, sample_with }

const odd_words: List<Text> = [
  "ann", "flat", "debt", "0", "16", "1,000,000,000", "9e999", "99999999999999999999", "..", "é",
  "0000-01-01", "9999-12-31", "2027-03-19", "2h", "quin",
]

test "any command with any arguments gets one reply, and changes nothing if it's refused" (
  verb: Verb,
  picks: List<u8>,
) {
  var chain = sample_with([])
  before = copy chain
  arguments = picks.map(pick => odd_words[Int(pick) % odd_words.size])
  answer = ask(edit chain, "{verb.name} {arguments.join(" ")}")
  expect answer.lines().count(line => not line.starts_with("  ")) == 1
  expect is_ok(answer) or chain == before
}
