import ./samples { sample_deal }

test "any round comes back as it was saved" (saved: Saved, has_helper: Bool) {
  deal = sample_deal()
  (round, marks) = (saved.replay(deal), saved.marks())
  again = json.decode<Saved>(json.encode(Saved.of(round, marks, has_helper, saved.was_helped)))
  expect again.code == "noon-2" and again.was_helped == saved.was_helped
  expect again.has_helper == has_helper
  expect again.replay(deal) == round and again.marks() == marks
}
