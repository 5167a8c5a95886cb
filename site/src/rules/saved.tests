import ./samples { sample_deal, where_is }

test "any round comes back as it was saved" (saved: Saved, has_helper: Bool) {
  deal = sample_deal()
  play = Play { ..saved.restore(deal, has_helper), has_helper }
  again = json.decode<Saved>(json.encode(Saved.of(play)))
  expect again.code == "noon-2" and again.was_helped == saved.was_helped
  expect again.has_helper == has_helper
  expect again.restore(deal, not has_helper) == play
}

test "a saved whisper that the round has no room for is dropped, and not said aloud" {
  saved = Saved { moves: [:whisper(where_is(:ben, :ada)), :whisper(where_is(:ada, :cleo))] }
  known = saved.replay(sample_deal()).known
  expect known.turns.size == 1 and known.talk.said.is_empty()
}
