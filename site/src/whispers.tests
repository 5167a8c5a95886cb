// Whispering a question, so that only the player hears the answer.
import test_tabs { BrowserTab, css }
import ./playing {
  advice, ask, cell, has_left, open_round, open_sample, peek, place, reply, rows, take_hint, turns,
  whisper,
}

with test_tabs

fn whispers_left(tab: BrowserTab) -> Text { tab.texts(css("#whispers-left")).join("") }

test "each level has its own number of whispers" {
  (level, left) = each(
    ("noon", "1 whisper left"),
    ("teatime", "1 whisper left"),
    ("sunset", "2 whispers left"),
    ("dusk", "2 whispers left"),
    ("night", "3 whispers left"),
  )
  tab = open_round("/?round={level}-1")
  expect whispers_left(tab) == left and tab.is_enabled("Whisper") and not tab.is_checked("Whisper")
}

test "a whisper narrows the player's ways, and the next child hasn't heard it" {
  tab = open_sample()
  whisper(tab, "Ben", "where Ada is")
  expect reply(tab) == "I don’t know." and has_left(tab, "4 ways", "4 steps")
  expect whispers_left(tab) == "0 whispers left"
  expect not tab.is_checked("Whisper") and tab.is_disabled("Whisper")
  expect tab.attribute(cell("ada-oak"), "data-tip")
    == "With Ada up the oak, Ben would have said yes to question 1."
  expect advice(tab)
    == "The children hear all but your whispers, so they may know more than they can see. Par is 3."

  aloud = open_round("/?round=noon-2", browser: "other")
  ask(aloud, "Ben", "where Ada is")
  expect rows(tab) == rows(aloud)

  ask(tab, "Ada", "where Ben is")
  ask(aloud, "Ada", "where Ben is")
  expect reply(tab) == "I don’t know." and turns(tab, "narrowed") == ["6 → 4 ways", "nothing new"]
  expect reply(aloud) == "Yes, I know!" and has_left(aloud, "2 ways", "3 steps")
}

test "a whisper counts against par, and no child works anything out from it" {
  tab = open_sample()
  whisper(tab, "Ada", "where Ben is")
  ask(tab, "Ben", "where Ada is")
  ask(tab, "Ada", "where Ben is")
  ask(tab, "Ada", "where Cleo is")
  expect turns(tab, "answer") == ["I don’t know.", "I don’t know.", "Yes, I know!", "I don’t know."]
  expect turns(tab, "narrowed") == ["nothing new", "6 → 4 ways", "4 → 2 ways", "2 → 1 way"]
  expect rows(tab) == ["xxxx!", "xxx!x", "!xxxx", "xx!xx", "x!xxx"]

  tab.click("Call them out!")
  expect tab.is_visible("It took 4 questions. Par is 3.")
  expect tab.texts(css(".earned")) == ["Earned: Found all five"]
  expect turns(tab, "why")[0]
    == "For all she knew, Ben was behind the laundry, up the oak or in the kennel."
  expect turns(tab, "why")[2] == "She couldn’t see it, but worked it out from answer 2."
  expect tab.texts(css(".summary")) == ["At the start, Ada had 6 ways in mind."]
  tab.type("Moment", "1")
  expect tab.texts(css(".summary")) == ["After answer 1, Ada had 6 ways in mind."]
  tab.type("Moment", "2")
  expect tab.texts(css(".summary")) == ["After answer 2, Ada had 2 ways in mind."]
}

test "an answer aloud echoes the last thing that was said aloud" {
  tab = open_sample()
  ask(tab, "Ben", "where Ada is")
  whisper(tab, "Ada", "where Ben is")
  expect reply(tab) == "Yes, I know!"
  ask(tab, "Ada", "where Cleo is")
  expect reply(tab) == "I don’t know either."
  expect turns(tab, "answer") == ["I don’t know.", "Yes, I know!", "I don’t know either."]
  expect turns(tab, "narrowed") == ["6 → 4 ways", "4 → 2 ways", "2 → 1 way"]
}

test "a whispered no echoes nobody" {
  tab = open_sample()
  ask(tab, "Ben", "where Ada is")
  whisper(tab, "Ada", "where Cleo is")
  expect reply(tab) == "I don’t know." and turns(tab, "answer")[1] == "I don’t know."
  expect turns(tab, "narrowed") == ["6 → 4 ways", "4 → 1 way"]
}

// Asked aloud, these lead teatime-12 into a dead end.
fn ask_the_four(tab: BrowserTab) {
  ask(tab, "Ada", "where Elsie is")
  ask(tab, "Cleo", "where Dev is")
  ask(tab, "Ada", "where Cleo is")
  ask(tab, "Ada", "where Dev is")
  expect turns(tab, "answer") == ["Yes, I know!", "Yes, I know!", "Yes, I know!", "I don’t know."]
}

test "a whisper is no way out of a dead end" {
  tab = open_round("/?round=teatime-12")
  ask_the_four(tab)
  expect has_left(tab, "2 ways", "4 steps") and whispers_left(tab) == "1 whisper left"
  expect advice(tab)
    == "Every question now has an answer that you can foresee. It’s time to peek, or to guess."
  whisper(tab, "Ben", "where Elsie is")
  expect reply(tab) == "Yes, I know!" and turns(tab, "narrowed")[4] == "nothing new"
}

test "a whisper in good time avoids that dead end, and costs no star" {
  tab = open_round("/?round=teatime-12")
  tab.click("Helper")
  before = rows(tab)
  tab.click("Whisper")
  ask_the_four(tab)
  expect turns(tab, "narrowed") == ["24 → 12 ways", "12 → 6 ways", "6 → 3 ways", "3 → 2 ways"]
  expect rows(tab) == before
  ask(tab, "Ben", "where Elsie is")
  expect reply(tab) == "I don’t know either." and has_left(tab, "1 way", "3 steps")

  // The player saw Ben hide in the barrel, and Elsie in the shed.
  place(tab, ["ada-oak", "cleo-hedge", "dev-tent"])
  tab.click("Call them out!")
  expect tab.count(css(".earned")) == 3
}

test "Hint turns the switch off, since a way out that's whispered leads nowhere" {
  tab = open_round("/?round=noon-75")
  ask(tab, "Elsie", "where Dev is")
  way_out = advice(tab)
  expect way_out.starts_with("You can foresee every answer, but the right one")
  tab.click("Whisper")
  expect tab.is_checked("Whisper")
  tab.click("Hint")
  expect not tab.is_checked("Whisper") and whispers_left(tab) == "1 whisper left"

  whisper(tab, "Ada", "where Cleo is")
  expect reply(tab) == "Yes, I know!" and has_left(tab, "2 ways", "3 steps")
  expect advice(tab) == way_out
  ask(tab, "Ada", "where Cleo is")
  expect reply(tab) == "Yes, I know!" and take_hint(tab).starts_with("Ben, ")
  tab.click("Ask")
  expect has_left(tab, "1 way", "1 step")
}

test "the radio says that a question will be whispered just while the switch is on" {
  notice = "This question will be whispered."
  tab = open_sample()
  ask(tab, "Ben", "where Ada is")
  tab.click("Whisper")
  expect tab.texts(css(".screen p"))
    == [notice, "Pick a child to call, and something to ask about."]
  tab.click("Call Ada")
  tab.click("Ask where Ben is")
  expect tab.texts(css(".screen p")) == [notice, "Ada, do you know where Ben is?"]
  tab.click("Whisper")
  expect tab.texts(css(".screen p")) == ["Ada, do you know where Ben is?"]
  tab.click("Ask")
  expect whispers_left(tab) == "1 whisper left"
}

test "a whisper is numbered with the other turns, and only it is marked" {
  tab = open_sample()
  ask(tab, "Ben", "where Ada is")
  whisper(tab, "Ada", "where Ben is")
  expect tab.texts(css(".screen.hushed p"))
    == ["Ada, do you know where Ben is? whispered", "Yes, I know!"]
  tab.click("Call Ada")
  expect tab.count(css(".radio .hushed")) == 0
  ask(tab, "Ada", "where Cleo is")
  expect tab.texts(css(".screen .small")) == ["Ada, do you know where Cleo is?"]
  expect turns(tab, "question") == [
    "1. Ben, do you know where Ada is?",
    "2. Ada, do you know where Ben is? whispered",
    "3. Ada, do you know where Cleo is?",
  ]

  tab.click("Call them out!")
  expect tab.texts(css(".turn.hushed .why"))
    == ["She couldn’t see it, but worked it out from answer 1."]
}

test "a question can be whispered with the keyboard alone" {
  tab = open_sample()
  tab.press_in("Call Ben", "enter")
  tab.press_in("Ask where everyone is", "enter")
  for key in ["tab", "space", "tab", "enter"] { tab.press(key) }
  expect turns(tab, "question") == ["1. Ben, do you know where everyone is? whispered"]
  expect tab.is_focused(css("#children"))
}

// This is the longest question, in a yard with the most keys, and the helper foresees its answer.
test "at its fullest, the radio fits a phone, and a laptop with the newest turn under it" {
  set_time_limit(120s)
  tab = open_round("/?round=sunset-2")
  tab.resize(1366, 768)
  whisper(tab, "Elsie", "who is behind the laundry")
  for key in ["Whisper", "Call Elsie", "Ask who is behind the laundry"] { tab.click(key) }
  expect tab.count(css(".screen p")) == 3
  (radio, newest) = (tab.bounding_box(css(".radio")), tab.bounding_box(css(".turn")))
  expect tab.bounding_box(css("h1")).y >= 0.0
  expect radio.y + radio.height <= newest.y and newest.y + newest.height <= 768.0

  tab.resize(320, 800)
  for part in ["html", ".radio", ".screen", ".turn"] {
    expect not tab.overflows_horizontally(css(part))
  }
}

test "the switch goes off after a whisper or a peek, and with a new round" {
  tab = open_round("/?round=dusk-48211")
  whisper(tab, "Ben", "where Ada is")
  expect not tab.is_checked("Whisper")
  tab.click("Whisper")
  peek(tab, "in the shed")
  expect not tab.is_checked("Whisper") and whispers_left(tab) == "1 whisper left"
  tab.click("Whisper")
  tab.click("New round")
  tab.click("Give up")
  expect not tab.is_checked("Whisper") and whispers_left(tab) == "2 whispers left"
}

test "the switch can't be turned on once the steps have run out" {
  tab = open_sample()
  for _ in 0..4 { ask(tab, "Ben", "where Ada is") }
  expect tab.is_enabled("Whisper")
  ask(tab, "Ben", "where Ada is")
  expect tab.is_disabled("Whisper") and whispers_left(tab) == "1 whisper left"
}

test "the helper's warnings use a whispered answer" {
  tab = open_sample()
  whisper(tab, "Ben", "where Ada is")
  tab.click("Call Ben")
  tab.click("Ask where Ada is")
  expect tab.is_visible("You can already tell that it’s a no.")
  place(tab, ["cleo-shed", "elsie-tent"])
  expect advice(tab) == "Your placements can’t all be right. They don’t fit answer 1."
}
