import test_tabs { css, role, wait }
import ./playing { advice, ask, on_grid, on_map, open_sample, peek, press_square, rows, ways_left }

with test_tabs

test "the notebook starts with what the player saw" {
  tab = open_sample()
  expect rows(tab) == ["?x?x?", "xxx!x", "?x?x?", "?x?x?", "x!xxx"]
  expect ways_left(tab) == "6 ways left"
}

test "the helper crosses out what an answer rules out, and sizes the dots by what's left" {
  tab = open_sample()
  ask(tab, "Ben", "where Ada is")
  expect rows(tab) == ["?x?x?", "xxx!x", "?x?x?", "xx?x?", "x!xxx"]
  expect ways_left(tab) == "4 ways left"

  // Cleo is up the oak in two of the four ways, and in the shed in one.
  expect tab.count(on_grid("cleo-oak", part: `.dot[style*="17px"]`)) == 1
  expect tab.count(on_grid("cleo-shed", part: `.dot[style*="12px"]`)) == 1

  ask(tab, "Ada", "where Cleo is")
  expect rows(tab) == ["xxxx!", "xxx!x", "!xxxx", "xx!xx", "x!xxx"]
  expect tab.count(css(".hider")) == 5
}

test "without the helper, only what the player has seen is filled in" {
  tab = open_sample()
  tab.click("Helper")
  ask(tab, "Ben", "where Ada is")
  ask(tab, "Ada", "where Cleo is")
  expect rows(tab) == ["?x?x?", "xxx!x", "?x?x?", "?x?x?", "x!xxx"]
  expect tab.count(css(".hider")) == 2
  peek(tab, "in the shed")
  expect rows(tab) == ["xxxx!", "xxx!x", "?x?xx", "?x?xx", "x!xxx"]
}

test "a placed child shows on the map, and can be moved, crossed out and rubbed out" {
  tab = open_sample()
  press_square(tab, "ada-shed")
  expect rows(tab) == ["Px.x.", "xxx!x", ".x?x?", ".x?x?", "x!xxx"]
  expect tab.count(on_map("shed", part: ".hider.supposed .child-ada")) == 1

  press_square(tab, "ada-oak")
  tab.click("Cross out")
  press_square(tab, "cleo-shed")
  expect rows(tab) == [".xXx?", "xxx!x", ".x?x?", "Px.x.", "x!xxx"]

  press_square(tab, "cleo-shed")
  tab.click("Place")
  press_square(tab, "ada-oak")
  expect rows(tab) == ["?x?x?", "xxx!x", "?x?x?", "?x?x?", "x!xxx"]
}

test "an answer takes back a placement that it rules out" {
  tab = open_sample()
  press_square(tab, "ada-oak")
  ask(tab, "Ben", "where Ada is")
  expect rows(tab) == ["?x?x?", "xxx!x", "?x?x?", "xx?x?", "x!xxx"]
  expect tab.count(css(".hider.supposed")) == 0
}

test "the helper says why a square is crossed out, and when placements don't fit" {
  tab = open_sample()
  expect advice(tab).contains("Par is 3 questions.")
  ask(tab, "Ben", "where Ada is")
  expect tab.count(css("td[data-tip]")) == 1
  expect tab.attribute(css("td[data-tip]"), "data-tip")
    == "With Ada up the oak, Ben would have said yes to question 1."
  press_square(tab, "cleo-shed")
  press_square(tab, "elsie-tent")
  expect advice(tab) == "Your placements can’t all be right. They don’t fit answer 1."

  tab.click("Helper")
  expect tab.count(css("td[data-tip]")) == 0 and tab.count(css(".urgent")) == 0
}

test "the keyboard can read why a square is crossed out, and what the helper costs" {
  tab = open_sample()
  ask(tab, "Ben", "where Ada is")
  tab.press_in(on_grid("elsie-tent"), "tab")
  wait(1s)
  reason = tab.texts(role(:tooltip))
  tab.press_in("Cross out", "tab")
  wait(1s)
  expect reason + tab.texts(role(:tooltip)) == [
    "With Ada up the oak, Ben would have said yes to question 1.",
    "Crosses out whatever the answers rule out. Without it, you can earn a third star.",
  ]
}
