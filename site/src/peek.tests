// The one peek, which takes two steps.
import test_tabs { css, role }
import ./playing {
  advice, ask, has_left, on_map, open_round, open_sample, peek, rows, ways_left, whisper,
}

with test_tabs

test "a peek shows who is there, and there's only one" {
  tab = open_sample()
  peek(tab, "up the oak")
  expect tab.texts(css(".turn p")) == ["1. You peeked.", "Cleo is up the oak.", "6 → 2 ways"]
  expect tab.count(on_map("oak", part: ".hider .child-cleo")) == 1
  expect tab.is_disabled("Peek")
}

test "a peek at an empty place crosses out its row" {
  tab = open_round("/?round=teatime-1")
  peek(tab, "behind the laundry")
  expect tab.texts(css(".turn p"))
    == ["1. You peeked.", "Nobody is behind the laundry.", "24 → 6 ways"]
  expect rows(tab)[2] == "xxxxx"
}

test "a peek can take the last two steps, and settle the round" {
  tab = open_sample()
  whisper(tab, "Ada", "where Ben is")
  for _ in 0..2 { ask(tab, "Ben", "where Ada is") }
  tab.click("Peek")
  expect tab.is_visible("Once a round, for 2 steps")
  expect tab.texts(role(:menuitem)) == ["Look in the shed", "Look in the tent", "Look up the oak"]
  tab.click("Look in the shed")
  for is_reloaded in [false, true] {
    if is_reloaded { tab.reload() }
    expect tab.texts(css(".screen p")) == ["You run and look.", "Elsie is in the shed."]
    expect tab.is_visible("Pip is at the can!") and ways_left(tab) == "1 way left"
    expect advice(tab) == "That settles it!"
  }

  tab.click("Call them out!")
  expect tab.is_visible("It took 3 questions and a peek. Par is 3.")
  expect tab.texts(css(".earned")) == ["Earned: Found all five"]
}

test "with one step left, there's time for a question but not for a peek" {
  tab = open_sample()
  whisper(tab, "Ada", "where Ben is")
  for _ in 0..3 { ask(tab, "Ben", "where Ada is") }
  expect has_left(tab, "4 ways", "1 step") and tab.is_disabled("Peek")
  for name in ["Ada", "Ben", "Cleo", "Dev", "Elsie"] { expect tab.is_enabled("Call {name}") }
}
