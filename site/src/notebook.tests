// The notebook's squares, the player's marks, and the helper's crosses.
import test_tabs { css, role, wait }
import ./playing {
  advice, ask, cell, is_on_screen, on_grid, on_map, open_on_phone, open_sample, peek, press_square,
  rows, turns, ways_left,
}
import ./rules/yard { Child }

with test_tabs

test "the notebook starts with what the player saw" {
  tab = open_sample()
  expect rows(tab) == ["?x?x?", "xxx!x", "?x?x?", "?x?x?", "x!xxx"]
  expect ways_left(tab) == "6 ways left"
}

test "the helper crosses out what an answer rules out, and sizes the dots by what's left" {
  tab = open_sample()
  ask(tab, "Ben", "where Ada is")
  expect rows(tab) == ["?x?x?", "xxx!x", "?x?x?", "xx?x?", "x!xxx"]
  expect ways_left(tab) == "4 ways left"

  // Cleo is up the oak in two of the four ways, and in the shed in one.
  expect tab.count(on_grid("cleo-oak", part: `.dot[style*="17px"]`)) == 1
  expect tab.count(on_grid("cleo-shed", part: `.dot[style*="12px"]`)) == 1

  ask(tab, "Ada", "where Cleo is")
  expect rows(tab) == ["xxxx!", "xxx!x", "!xxxx", "xx!xx", "x!xxx"]
  expect tab.count(css(".hider")) == 5
}

test "without the helper, only what the player has seen is filled in" {
  tab = open_sample()
  tab.click("Helper")
  ask(tab, "Ben", "where Ada is")
  ask(tab, "Ada", "where Cleo is")
  expect rows(tab) == ["?x?x?", "xxx!x", "?x?x?", "?x?x?", "x!xxx"]
  expect tab.count(css(".hider")) == 2
  peek(tab, "in the shed")
  expect rows(tab) == ["xxxx!", "xxx!x", "?x?xx", "?x?xx", "x!xxx"]
}

test "a placed child shows on the map, and can be moved, crossed out and rubbed out" {
  tab = open_sample()
  press_square(tab, "ada-shed")
  expect rows(tab) == ["Px.x.", "xxx!x", ".x?x?", ".x?x?", "x!xxx"]
  expect tab.count(on_map("shed", part: ".hider.supposed .child-ada")) == 1

  press_square(tab, "ada-oak")
  tab.click("Cross out")
  press_square(tab, "cleo-shed")
  expect rows(tab) == [".xXx?", "xxx!x", ".x?x?", "Px.x.", "x!xxx"]

  press_square(tab, "cleo-shed")
  tab.click("Place")
  press_square(tab, "ada-oak")
  expect rows(tab) == ["?x?x?", "xxx!x", "?x?x?", "?x?x?", "x!xxx"]
}

test "an answer takes back a placement that it rules out" {
  tab = open_sample()
  press_square(tab, "ada-oak")
  ask(tab, "Ben", "where Ada is")
  expect rows(tab) == ["?x?x?", "xxx!x", "?x?x?", "xx?x?", "x!xxx"]
  expect tab.count(css(".hider.supposed")) == 0
}

// Why a square is crossed out. A phone has no pointer to rest on it, so there a tap says why.

const oak_reason = "With Ada up the oak, Ben would have said yes to question 1."

test "the helper says why a square is crossed out, and when placements don't fit" {
  tab = open_sample()
  expect advice(tab).contains("Par is 3 questions.")
  ask(tab, "Ben", "where Ada is")
  expect tab.count(css("td[data-tip]")) == 1
  expect tab.attribute(css("td[data-tip]"), "data-tip") == oak_reason
  press_square(tab, "cleo-shed")
  press_square(tab, "elsie-tent")
  expect advice(tab) == "Your placements can’t all be right. They don’t fit answer 1."

  tab.click("Helper")
  expect tab.count(css("td[data-tip]")) == 0 and tab.count(css(".urgent")) == 0
}

test "the keyboard can read why a square is crossed out, and what the helper costs" {
  tab = open_sample()
  ask(tab, "Ben", "where Ada is")
  tab.press_in(on_grid("elsie-tent"), "tab")
  wait(1s)
  reason = tab.texts(role(:tooltip))
  tab.press_in("Cross out", "tab")
  wait(1s)
  expect reason + tab.texts(role(:tooltip)) == [
    oak_reason,
    "Crosses out whatever the answers rule out. Without it, you can earn a third star.",
  ]
}

test "a tap on one of the helper's crosses says why, until the next tap" {
  tab = open_on_phone("/?round=noon-2")
  ask(tab, "Ben", "where Ada is")
  before = rows(tab)
  tab.tap(cell("ada-oak"))
  wait(1m)
  expect tab.is_visible(oak_reason) and rows(tab) == before
  tab.tap(css("h2", text: "Notebook"))
  expect not tab.is_visible(oak_reason) and rows(tab) == before
}

test "without the helper, the same tap places the child and gives no reason" {
  tab = open_on_phone("/?round=noon-2")
  tab.tap("Helper")
  ask(tab, "Ben", "where Ada is")
  tab.tap(cell("ada-oak"))
  wait(1s)
  expect rows(tab)[3] == "Px.x." and not tab.is_visible(oak_reason)
}

// The hints settle this round, so there are crosses all round the notebook's edge.
test "a tap shows, whole and on screen, each reason that the pointer can bring up" {
  set_time_limit(240s)
  width = each(320, 390)
  tab = open_on_phone("/?round=dusk-48211", width: width)
  peek(tab, "in the shed")
  while tab.is_enabled("Hint") {
    tab.tap("Hint")
    tab.tap("Ask")
  }

  before = rows(tab)
  var tapped = 0
  for place in tab.texts(css(".grid tbody th")) {
    for child in Child.all {
      square = cell("{child.name}-{place.lower_ascii()}")
      reason = tab.attribute(square, "data-tip") else continue
      tab.tap(square)
      expect tab.is_visible(reason) and is_on_screen(tab, reason, width)
      tapped += 1
    }
  }

  expect tapped == 16 and rows(tab) == before
}

// The tap on the radio's controls lands on Ask, which is disabled. On the wide screen, the last tap
// is in the margin.
test "wherever the next tap lands, the reason goes and no square changes" {
  set_time_limit(120s)
  (width, corner) = each((390, css("h1")), (1920, css("body")))
  tab = open_on_phone("/?round=noon-2", width: width)
  ask(tab, "Ben", "where Ada is")
  before = rows(tab)
  sentence = css("body *:not(:has(*))", text: oak_reason)
  for target in [sentence, cell("ben-kennel"), css(".controls"), "Cross out", corner] {
    tab.tap(cell("ada-oak"))
    expect tab.is_visible(oak_reason)
    tab.finger_down(target, 20.0, 15.0)
    tab.finger_up()
    expect not tab.is_visible(oak_reason) and rows(tab) == before
  }
}

test "a finger that scrolls the page isn't a tap" {
  tab = open_on_phone("/?round=noon-2")
  ask(tab, "Ben", "where Ada is")
  for is_shown in [false, true] {
    if is_shown { tab.tap(cell("ada-oak")) }
    tab.finger_down(cell("ada-oak"), 10.0, 10.0)
    tab.finger_move(cell("ada-oak"), 10.0, -60.0)
    tab.finger_up()
    expect tab.is_visible(oak_reason) == is_shown
  }
}

test "a question can be whispered by touch, and a tap gives the reason for its cross" {
  tab = open_on_phone("/?round=noon-2", width: 320)
  for key in ["Whisper", "Call Ben", "Ask where Ada is", "Ask"] { tab.tap(key) }
  expect turns(tab, "question") == ["1. Ben, do you know where Ada is? whispered"]
  tab.tap(cell("ada-oak"))
  expect tab.is_visible(oak_reason)
}
