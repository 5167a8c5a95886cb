import test_tabs { css, role }
import ./playing { advice, ask, on_map, open_sample, place, place_correctly, settle }

with test_tabs

test "the call can't be made until everyone has a place" {
  tab = open_sample()
  place(tab, ["ada-tent", "cleo-oak"])
  expect tab.is_disabled("Call them out!")
  place(tab, ["elsie-shed"])
  expect not tab.is_disabled("Call them out!")
}

test "a certain call within par earns two stars with the helper" {
  tab = open_sample()
  settle(tab)
  tab.click("Call them out!")
  expect tab.is_visible("Found them all!") and tab.is_visible("It took 2 questions. Par is 3.")
  expect tab.texts(css(".earned"))
    == ["Earned: Found all five", "Earned: Certain within par, with no peek"]
  expect tab.is_visible("Olly olly oxen free!") and tab.is_focused(css("#result"))
  expect tab.count(css(".path.caught")) == 1 and tab.count(css(".radio")) == 0
}

test "the third star needs the helper to have been off for every answer" {
  glances = each(false, true)
  tab = open_sample()
  tab.click("Helper")
  settle(tab)
  if glances {
    for _ in 0..2 { tab.click("Helper") }
  }

  place_correctly(tab)
  tab.click("Call them out!")
  expect tab.count(css(".earned")) == if glances { 2 } else { 3 }
}

test "picking the first question by the helper's warnings costs the third star" {
  tab = open_sample()
  tab.click("Call Ben")
  tab.click("Ask where Dev is")
  expect tab.is_visible("You can already tell that it’s a no.")
  tab.click("Ask where Ada is")
  tab.click("Helper")
  settle(tab)
  place_correctly(tab)
  tab.click("Call them out!")
  expect tab.count(css(".earned")) == 2
}

test "a guess has to be confirmed, and a lucky one earns one star" {
  tab = open_sample()
  place_correctly(tab)
  tab.click("Call them out!")
  tab.click("Keep asking")
  expect tab.count(css(".result")) == 0
  tab.click("Call them out!")
  tab.click("Take the chance")
  expect tab.is_visible("That was a lucky guess, with 6 ways still open.")
    and tab.count(css(".earned")) == 1
}

test "a wrong call kicks the can, and shows where everyone was" {
  tab = open_sample()
  place(tab, ["ada-shed", "cleo-oak", "elsie-tent"])
  tab.click("Call them out!")
  tab.click("Take the chance")
  expect tab.is_visible("Clang! Pip kicked the can.") and tab.count(css(".path.kicked")) == 1
  expect tab.texts(css(".mistakes li"))
    == ["Ada was in the tent, not the shed.", "Elsie was in the shed, not the tent."]
  expect tab.count(on_map("tent", part: ".hider .child-ada")) == 1 and tab.count(css(".hider")) == 5
}

test "with no steps left, a guess needs no confirming" {
  tab = open_sample()
  for _ in 0..5 { ask(tab, "Ben", "where Ada is") }
  expect advice(tab).contains("There’s no time for more questions.")
  place_correctly(tab)
  tab.click("Call them out!")
  expect tab.is_visible("That was a lucky guess, with 4 ways still open.")
}

test "Escape declines a call or a new round, and a round that's lost leads to no other level" {
  tab = open_sample()
  place(tab, ["ada-shed", "cleo-oak", "elsie-tent"])
  placed = tab.screen()
  for (button, question) in [
    (
      "Call them out!",
      "There are still 6 ways that they could be hiding, and you get only one call.",
    ),
    ("New round", "Give up this round?"),
  ] {
    tab.click(button)
    expect tab.is_visible(question)
    tab.press("escape")
    expect tab.screen() == placed and tab.count(css(".supposed")) == 3
  }

  tab.click("Call them out!")
  tab.click("Take the chance")
  expect tab.is_visible("Clang! Pip kicked the can.")
  expect tab.texts(css(".result button")) == ["Another round"]
  expect tab.is_visible("Inside their heads") and tab.count(css("[type=range]")) == 0
  expect tab.is_visible(role(:button, "Noon, 0 stars"))
}
