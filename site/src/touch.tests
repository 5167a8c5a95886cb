// The page on a phone, which has no pointer to rest on a square and no keyboard.
import test_tabs { css, wait }
import ./playing { ask, cell, is_on_screen, open_on_phone, peek, rows, turns }
import ./rules/yard { Child }

with test_tabs

const oak_reason = "With Ada up the oak, Ben would have said yes to question 1."

test "a tap on one of the helper's crosses says why, until the next tap" {
  tab = open_on_phone("/?round=noon-2")
  ask(tab, "Ben", "where Ada is")
  before = rows(tab)
  tab.tap(cell("ada-oak"))
  wait(1m)
  expect tab.is_visible(oak_reason) and rows(tab) == before
  tab.tap(css("h2", text: "Notebook"))
  expect not tab.is_visible(oak_reason) and rows(tab) == before
}

test "without the helper, the same tap places the child and gives no reason" {
  tab = open_on_phone("/?round=noon-2")
  tab.tap("Helper")
  ask(tab, "Ben", "where Ada is")
  tab.tap(cell("ada-oak"))
  wait(1s)
  expect rows(tab)[3] == "Px.x." and not tab.is_visible(oak_reason)
}

// The hints settle this round, so there are crosses all round the notebook's edge.
test "a tap shows, whole and on screen, each reason that the pointer can bring up" {
  set_time_limit(240s)
  width = each(320, 390)
  tab = open_on_phone("/?round=dusk-48211", width: width)
  peek(tab, "in the shed")
  while tab.is_enabled("Hint") {
    tab.tap("Hint")
    tab.tap("Ask")
  }

  before = rows(tab)
  var tapped = 0
  for place in tab.texts(css(".grid tbody th")) {
    for child in Child.all {
      square = cell("{child.name}-{place.lower_ascii()}")
      reason = tab.attribute(square, "data-tip") else continue
      tab.tap(square)
      expect tab.is_visible(reason) and is_on_screen(tab, reason, width)
      tapped += 1
    }
  }

  expect tapped == 16 and rows(tab) == before
}

// The tap on the radio's controls lands on Ask, which is disabled. On the wide screen, the last tap
// is in the margin.
test "wherever the next tap lands, the reason goes and no square changes" {
  set_time_limit(120s)
  (width, corner) = each((390, css("h1")), (1920, css("body")))
  tab = open_on_phone("/?round=noon-2", width: width)
  ask(tab, "Ben", "where Ada is")
  before = rows(tab)
  sentence = css("body *:not(:has(*))", text: oak_reason)
  for target in [sentence, cell("ben-kennel"), css(".controls"), "Cross out", corner] {
    tab.tap(cell("ada-oak"))
    expect tab.is_visible(oak_reason)
    tab.finger_down(target, 20.0, 15.0)
    tab.finger_up()
    expect not tab.is_visible(oak_reason) and rows(tab) == before
  }
}

test "a finger that scrolls the page isn't a tap" {
  tab = open_on_phone("/?round=noon-2")
  ask(tab, "Ben", "where Ada is")
  for is_shown in [false, true] {
    if is_shown { tab.tap(cell("ada-oak")) }
    tab.finger_down(cell("ada-oak"), 10.0, 10.0)
    tab.finger_move(cell("ada-oak"), 10.0, -60.0)
    tab.finger_up()
    expect tab.is_visible(oak_reason) == is_shown
  }
}

test "a question can be whispered by touch, and a tap gives the reason for its cross" {
  tab = open_on_phone("/?round=noon-2", width: 320)
  for key in ["Whisper", "Call Ben", "Ask where Ada is", "Ask"] { tab.tap(key) }
  expect turns(tab, "question") == ["1. Ben, do you know where Ada is? whispered"]
  tab.tap(cell("ada-oak"))
  expect tab.is_visible(oak_reason)
}

test "on a narrow phone the bulbs show whole, cover nothing, and are part of their keys" {
  tab = open_on_phone("/?round=noon-14", width: 320)
  ask(tab, "Ada", "where Dev is")
  tab.tap(css("[aria-label='Call Ben'] .bulb"))
  expect tab.attribute("Call Ben", "aria-pressed") == "true"
  expect tab.name_of(css(".key[aria-pressed=true]")) == "Call Ben"
  expect tab.attribute("Call Ben", "aria-description") == "Knows where everyone is"
  expect tab.count(css("[aria-label='Ask where Ben is'] .bulb")) == 0

  wait(1s)
  radio = tab.bounding_box(css(".radio"))
  expect tab.count(css(".bulb")) == 3 and not tab.overflows_horizontally(css("html"))
  for name in ["Ben", "Cleo", "Elsie"] {
    key = "[aria-label='Call {name}']"
    (bulb, face) = (tab.bounding_box(css("{key} .bulb")), tab.bounding_box(css("{key} .portrait")))
    expect bulb.width >= 16.0 and bulb.x + bulb.width <= radio.x + radio.width

    // The name is under the face.
    expect bulb.x >= face.x + face.width and bulb.y + bulb.height <= face.y + face.height
    expect not tab.bounding_boxes(css(".key:not({key})")).any(other => other.overlaps(bulb))
  }

  tab.tap("Helper")
  unlit = tab.bounding_box(css(".radio"))
  expect tab.count(css(".bulb")) == 0 and (unlit.width, unlit.height) == (radio.width, radio.height)
}

test "a first visitor with a damaged link can close How to play, and then has the notice in sight" {
  tab = open_on_phone("/?round=noon-2.", width: 320)
  expect is_on_screen(tab, "That link doesn’t name a round, so here’s a new one.", 320)
}
