// The call, and how the round ends.
import test_tabs { css, role }
import ./playing { advice, ask, on_map, open_sample, place, place_correctly, settle }

with test_tabs

test "the call can't be made until everyone has a place" {
  tab = open_sample()
  place(tab, ["ada-tent", "cleo-oak"])
  expect tab.is_disabled("Call them out!")
  place(tab, ["elsie-shed"])
  expect not tab.is_disabled("Call them out!")
}

test "a guess has to be confirmed, and a lucky one earns one star" {
  tab = open_sample()
  place_correctly(tab)
  tab.click("Call them out!")
  tab.click("Keep asking")
  expect tab.count(css(".result")) == 0
  tab.click("Call them out!")
  tab.click("Take the chance")
  expect tab.is_visible("That was a lucky guess, with 6 ways still open.")
    and tab.count(css(".earned")) == 1
}

test "a wrong call kicks the can, and shows where everyone was" {
  tab = open_sample()
  place(tab, ["ada-shed", "cleo-oak", "elsie-tent"])
  tab.click("Call them out!")
  tab.click("Take the chance")
  expect tab.is_visible("Clang! Pip kicked the can.") and tab.count(css(".path.kicked")) == 1
  expect tab.texts(css(".mistakes li"))
    == ["Ada was in the tent, not the shed.", "Elsie was in the shed, not the tent."]
  expect tab.count(on_map("tent", part: ".hider .child-ada")) == 1 and tab.count(css(".hider")) == 5
}

test "with no steps left, a guess needs no confirming" {
  tab = open_sample()
  for _ in 0..5 { ask(tab, "Ben", "where Ada is") }
  expect advice(tab).contains("There’s no time for more questions.")
  place_correctly(tab)
  tab.click("Call them out!")
  expect tab.is_visible("That was a lucky guess, with 4 ways still open.")
}

test "Escape declines a call or a new round, and a round that's lost leads to no other level" {
  tab = open_sample()
  place(tab, ["ada-shed", "cleo-oak", "elsie-tent"])
  placed = tab.screen()
  for (button, question) in [
    (
      "Call them out!",
      "There are still 6 ways that they could be hiding, and you get only one call.",
    ),
    ("New round", "Give up this round?"),
  ] {
    tab.click(button)
    expect tab.is_visible(question)
    tab.press("escape")
    expect tab.screen() == placed and tab.count(css(".supposed")) == 3
  }

  tab.click("Call them out!")
  tab.click("Take the chance")
  expect tab.is_visible("Clang! Pip kicked the can.")
  expect tab.texts(css(".result button")) == ["Another round"]
  expect tab.is_visible("Inside their heads") and tab.count(css("[type=range]")) == 0
  expect tab.is_visible(role(:button, "Noon, 0 stars"))
}

test "the result lists the questions that the dealer found" {
  tab = open_sample()
  settle(tab)
  tab.click("Call them out!")
  tab.click(css("summary"))
  expect tab.texts(css(".solution li")) == [
    "Ben, do you know where Ada is? No.",
    "Ada, do you know where Ben is? Yes.",
    "Ada, do you know where Cleo is? No.",
  ]
}
