import ./helpers { monday_morning, permits, sample_with }

test "a conveyancer who fills their quota doesn't shut out the others" {
  var state = State {}
  for number in 0..max_chains_each { _ = state.create("pat", "c{number}") }
  expect state.create("pat", "elm") fails Refusal { code: :full, .. }
  _ = state.create("patrick", "elm")
  state.discard(Caller("pat", ChainKey("pat", "c0")), monday_morning())
  _ = state.create("pat", "elm")
}

// The commands never try this, so it's done by hand.
test "the store refuses to replace or remove a chain that's bound to move" {
  chain = sample_with(["EXCHANGE 2027-03-19"] + permits(17) + ["COMMIT 17"])
  var before = State {}
  before.files.put(("pat", "elm"), File { serial: 1, chain })

  var after = copy before, tx = saved_state.fake_tx("", monday_morning())
  if each(true, false) {
    after.files.remove(("pat", "elm"))
  } else {
    after.files.put(("pat", "elm"), File { serial: 1, chain: Chain() })
  }

  saved_state.run_rules(before, after, edit tx)
  expect tx.broken_rule is not none
}

test "a shared chain uses only its lead's quota" {
  var state = State {}
  shared_chain = sample_with(["ASSIGN ann quin"])
  for number in 0..max_chains_each {
    state.files.put(("pat", "c{number}"), File { serial: number, chain: shared_chain })
  }

  expect state.keys_shared_with("quin").size == max_chains_each
  expect state.create("pat", "elm") fails Refusal { code: :full, .. }
  _ = state.create("quin", "c0")
}
