// The rules are proved to keep the secret. These test that the page draws nothing else.
import test_tabs { BrowserTab, css }
import ./playing { ask, cell, on_grid, on_map, open_round, place, press_square, ways_left, whisper }
import ./rules/deal { Level }
import ./rules/samples { deal_of }
import ./rules/yard { Child }
import ./words

with test_tabs

// Each square's state, dot and tip, and each face on the map.
fn squares_and_faces(tab: BrowserTab) -> List<Text> {
  var found = List<Text>()
  for label in tab.texts(css(".place .name")) {
    place = label.lower_ascii()
    for child in Child.all {
      square = "{child.name}-{place}"
      face = on_map(place, part: ".hider:has(.child-{child.name})")
      found.push(tab.name_of(on_grid(square)))
      found.push(attribute_if_any(tab, on_grid(square, part: ".dot"), "style"))
      found.push(attribute_if_any(tab, cell(square), "data-tip"))
      found.push(attribute_if_any(tab, face, "class"))
    }
  }

  found
}

fn attribute_if_any(tab: BrowserTab, target: Str, name: Str) -> Text {
  if tab.count(target) == 0 { return "" }
  tab.attribute(target, name) else ""
}

// In both rounds Dev is behind the laundry, and Elsie isn't in the shed.
test "without the helper, no answer changes a square, a tip or a face on the map" {
  set_time_limit(120s)
  level = each(Level.noon, :dusk)
  dealt = deal_of(level, 48_211)
  tab = open_round("/?round={level.name}-48211")
  tab.click("Helper")
  press_square(tab, "dev-laundry")
  press_square(tab, "elsie-shed")
  before = squares_and_faces(tab)
  for exchange in dealt.solution {
    ask(tab, exchange.question.asked.label, words.about(exchange.question.topic))
    expect squares_and_faces(tab) == before
  }

  expect ways_left(tab) == "1 way left" and tab.is_disabled("Call them out!")
  tab.click("Helper")
  expect squares_and_faces(tab) != before and not tab.is_disabled("Call them out!")
}

// All that shows, apart from the first line, which has the address.
fn page(tab: BrowserTab) -> List<Text> {
  tab.screen().lines()[1..].map(line => "{line}")
    + squares_and_faces(tab)
    + tab.texts(css(".key:has(.bulb)"))
}

// Takes a step in both tabs, which then have to look the same.
fn in_both(one: BrowserTab, other: BrowserTab, step: fn(BrowserTab)) {
  step(one)
  step(other)
  expect page(one) == page(other)
}

// A search of the seeds found these twins. Each pair has the same yard, glimpses and par.
fn open_twins(seed: Int, twin: Int, has_helper: Bool) -> (BrowserTab, BrowserTab) {
  (one, other) = (open_round("/?round=noon-{seed}"), open_round("/?round=noon-{twin}"))
  in_both(one, other, tab => if not has_helper { tab.click("Helper") })
  (one, other)
}

// Ada, Dev and Elsie are in the kennel, the oak and the barrel in the first round, and in the
// barrel, the kennel and the oak in the second.
test "two rounds that hide the children differently look the same until the call" {
  set_time_limit(120s)
  (one, other) = open_twins(44_756, 132_243, each(true, false))
  in_both(one, other, tab => tab.hover(on_map("kennel")))
  in_both(one, other, tab => tab.click("Hint"))
  in_both(one, other, tab => ask(tab, "Elsie", "where Ada is"))
  in_both(one, other, tab => ask(tab, "Cleo", "where Dev is"))
  in_both(one, other, tab => tab.click("Hint"))
  in_both(one, other, tab => tab.reload())
  for square in ["ada-kennel", "dev-oak", "elsie-barrel"] {
    in_both(one, other, tab => press_square(tab, square))
  }

  in_both(one, other, tab => tab.click("Call them out!"))
  one.click("Take the chance")
  other.click("Take the chance")
  expect one.is_visible("Found them all!") and other.is_visible("Clang! Pip kicked the can.")
}

test "so do they after a whisper" {
  set_time_limit(120s)
  (one, other) = open_twins(44_756, 132_243, each(true, false))
  in_both(one, other, tab => whisper(tab, "Elsie", "where Ada is"))
  in_both(one, other, tab => tab.click("Hint"))
  in_both(one, other, tab => tab.reload())
  expect one.count(css(".turn.hushed")) == 1
}

// Ada is in the barrel in both rounds, while Ben and Dev change places.
test "so do they after a peek, and once the steps have run out" {
  set_time_limit(120s)
  (one, other) = open_twins(130_013, 166_118, each(true, false))
  in_both(one, other, tab => tab.click("Peek"))
  in_both(one, other, tab => tab.click("Look in the barrel"))
  for child in ["Ben", "Cleo", "Dev"] {
    in_both(one, other, tab => ask(tab, child, "where Ada is"))
  }

  in_both(one, other, tab => place(tab, ["ben-tent", "dev-oak"]))
  expect one.is_visible("Pip is at the can!") and ways_left(one) == "2 ways left"
  one.click("Call them out!")
  other.click("Call them out!")
  expect one.is_visible("Found them all!") and other.is_visible("Clang! Pip kicked the can.")
}
