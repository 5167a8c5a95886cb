// Putting a question together, asking it, and reading its answer.
import test_tabs { css }
import ./playing { ask, on_map, open_round, open_sample, peek, place, turns }
import ./rules/question { topics_for }
import ./rules/samples { deal_of }
import ./rules/yard { Child }
import ./words

with test_tabs

test "a question needs both a child and a topic" {
  tab = open_sample()
  expect tab.is_disabled("Ask")
  tab.click("Call Ben")
  expect tab.is_disabled("Ask") and tab.is_visible("Ben, do you know …?")
  tab.click("Ask where Ada is")
  expect not tab.is_disabled("Ask") and tab.is_visible("Ben, do you know where Ada is?")
}

test "nobody can be asked where they are themselves" {
  tab = open_sample()
  tab.click("Ask where Ada is")
  tab.click("Call Ada")
  expect tab.is_disabled("Ask") and tab.is_disabled("Ask where Ada is")
}

// The dealer's questions are proved to be among `topics_for`, and the view lists its keys by
// itself.
test "the radio has a key for just the topics that the dealer may use" {
  dealt = deal_of(:teatime, 1)
  tab = open_round("/?round=teatime-1")
  for child in Child.all {
    tab.click("Call {child.label}")
    topics = topics_for(child, dealt.yard)
    expect topics.all(topic => tab.is_enabled("Ask {words.about(topic)}"))
    expect tab.count(css(`.key[aria-label^="Ask "]:not([disabled])`)) == topics.size
  }
}

// Ben sees only the oak, so his no takes away the two ways with Ada up it. Of the other four,
// Ada would see Cleo in all but one. Dev sees neither Ben nor Elsie, but Ben would have seen Ada
// from the shed, so Dev knows that it's Elsie who is there.
test "the transcript lists each answer, and how many ways it left" {
  tab = open_sample()
  ask(tab, "Ben", "where Ada is")
  ask(tab, "Ada", "where Cleo is")
  ask(tab, "Dev", "where Elsie is")
  expect tab.texts(css(".turn .question")) == [
    "3. Dev, do you know where Elsie is?",
    "2. Ada, do you know where Cleo is?",
    "1. Ben, do you know where Ada is?",
  ]
  expect tab.texts(css(".turn .answer"))
    == ["Yes, I know!", "I don’t know either.", "I don’t know."]
  expect tab.texts(css(".turn .narrowed")) == ["nothing new", "4 → 1 way", "6 → 4 ways"]
  expect tab.texts(css(".opening p")) == [
    "You saw Ben hide in the kennel and Dev hide behind the laundry. The children don’t know what you saw.",
  ]
}

test "a double click asks once" {
  tab = open_sample()
  tab.click("Call Ben")
  tab.click("Ask where Ada is")
  tab.double_click("Ask")
  expect tab.count(css(".turn")) == 1
}

test "the radio goes dead when the steps run out" {
  tab = open_sample()
  for _ in 0..5 { ask(tab, "Ben", "where Ada is") }
  tab.click(on_map("oak"))
  expect tab.is_disabled("Call Ada") and tab.is_disabled("Ask") and tab.is_disabled("Peek")
  expect tab.count(css(".chosen")) == 0
}

test "the helper warns of a question whose answer can be foreseen" {
  tab = open_sample()
  warning = "You can already tell that it’s a no."
  tab.click("Call Ben")
  tab.click("Ask where Ada is")
  expect not tab.is_visible(warning)
  tab.click("Ask where Dev is")
  expect tab.is_visible(warning)
  tab.click("Helper")
  expect not tab.is_visible(warning)
}

test "a question can be asked with the keyboard alone" {
  tab = open_sample()
  tab.press_in("Call Ben", "enter")
  tab.press_in(on_map("tent"), "space")
  tab.press_in("Ask", "enter")
  expect turns(tab, "question") == ["1. Ben, do you know who is in the tent?"]
  expect tab.is_focused(css("#children"))
}

test "a half-made question stays through marks and the helper's switch, and goes at a peek or the call" {
  tab = open_sample()
  tab.click("Ask who is up the oak")
  place(tab, ["ada-tent", "elsie-shed"])
  tab.click("Helper")
  expect tab.is_visible("…, do you know who is up the oak?")
  peek(tab, "up the oak")
  expect tab.count(css(".key[aria-pressed=true]")) == 0

  tab.click("Ask who is in the tent")
  expect tab.texts(css(".chosen .name")) == ["Tent"]
  tab.click("Call them out!")
  tab.click("Take the chance")
  expect tab.is_visible("Found them all!") and tab.count(css(".chosen")) == 0
}
