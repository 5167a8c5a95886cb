// The light bulbs on the Call keys of the children who know where everyone is.
import test_tabs { BrowserTab, css, role, wait }
import ./playing { ask, has_left, open_on_phone, open_round, peek, take_hint, turns, whisper }
import ./rules/yard { Child }

with test_tabs

const description = "Knows where everyone is"

// Who has a bulb. Just those keys have the description and the tip, and nothing else has a bulb.
fn lit(tab: BrowserTab) -> List<Child> {
  children =
    Child.all.filter(child => tab.count(css("[aria-label='Call {child.label}'] .bulb")) > 0)
  expect tab.count(css(".bulb")) == children.size
  for child in Child.all {
    for attribute in ["aria-description", "data-tip"] {
      expect tab.attribute("Call {child.label}", attribute)
        == if children.has(child) { description } else { none }
    }
  }

  children
}

test "bulbs light as the children catch up, last over a reload, and go with a new round" {
  tab = open_round("/?round=noon-7")
  expect lit(tab) == []
  ask(tab, "Ada", "where Ben is")
  expect has_left(tab, "3 ways", "4 steps") and lit(tab) == [:elsie]
  ask(tab, "Ben", "where Elsie is")
  expect has_left(tab, "2 ways", "3 steps") and lit(tab) == [:dev, :elsie]
  expect turns(tab, "answer") == ["I don’t know.", "I don’t know either."]
  tab.reload()
  expect lit(tab) == [:dev, :elsie]
  tab.click("Night, 0 stars")
  tab.click("Give up")
  expect has_left(tab, "720 ways", "13 steps") and lit(tab) == []
}

test "a whisper teaches nobody enough for a bulb, where the same answer aloud does" {
  tab = open_round("/?round=noon-7")
  whisper(tab, "Ada", "where Ben is")
  expect has_left(tab, "3 ways", "4 steps") and lit(tab) == []
  ask(tab, "Ada", "where Ben is")
  expect turns(tab, "narrowed") == ["6 → 3 ways", "nothing new"]
  expect lit(tab) == [:elsie]
}

test "Hint may choose a child with a bulb, who can be asked aloud or in a whisper" {
  tab = open_round("/?round=noon-75")
  ask(tab, "Elsie", "where Dev is")
  expect has_left(tab, "2 ways", "4 steps") and lit(tab) == [:ada, :cleo]
  expect take_hint(tab) == "Ada, do you know where Cleo is?"
  tab.click("Ask")
  expect has_left(tab, "2 ways", "3 steps") and lit(tab) == [:ada, :cleo]
  whisper(tab, "Cleo", "where everyone is")
  expect turns(tab, "answer") == ["Yes, I know!", "Yes, I know!", "Yes, I know!"]
}

test "the bulbs come and go with the helper" {
  tab = open_round("/?round=noon-14")
  tab.click("Helper")
  ask(tab, "Ada", "where Dev is")
  expect has_left(tab, "4 ways", "4 steps") and lit(tab) == []
  tab.click("Helper")
  expect lit(tab) == [:ben, :cleo, :elsie]
  tab.click("Helper")
  expect lit(tab) == []
}

test "saying yes isn't enough for a bulb" {
  tab = open_round("/?round=teatime-12")
  ask(tab, "Ada", "where Elsie is")
  expect has_left(tab, "12 ways", "7 steps") and lit(tab) == []
  ask(tab, "Cleo", "where Dev is")
  expect has_left(tab, "6 ways", "6 steps") and lit(tab) == []
  expect turns(tab, "answer") == ["Yes, I know!", "Yes, I know!"]
}

// Ben and Dev know from the first answer on, but in some of the five ways left they wouldn't.
test "a peek can show that a child already knew" {
  tab = open_round("/?round=noon-132243")
  ask(tab, "Elsie", "where Ada is")
  expect lit(tab) == []
  peek(tab, "in the barrel")
  expect lit(tab) == [:ben, :dev]
}

test "pointing at a key with a bulb, or tabbing to it, says what the bulb means" {
  tab = open_round("/?round=noon-14")
  ask(tab, "Ada", "where Dev is")
  by_keyboard = each(false, true)
  for child in Child.all {
    if by_keyboard { tab.press("tab") } else { tab.hover("Call {child.label}") }
    wait(1s)
    expect tab.texts(role(:tooltip)).join("")
      == if child is :ben | :cleo | :elsie { description } else { "" }
  }
}

test "on a narrow phone the bulbs show whole, cover nothing, and are part of their keys" {
  tab = open_on_phone("/?round=noon-14", width: 320)
  ask(tab, "Ada", "where Dev is")
  tab.tap(css("[aria-label='Call Ben'] .bulb"))
  expect tab.attribute("Call Ben", "aria-pressed") == "true"
  expect tab.name_of(css(".key[aria-pressed=true]")) == "Call Ben"
  expect tab.attribute("Call Ben", "aria-description") == "Knows where everyone is"
  expect tab.count(css("[aria-label='Ask where Ben is'] .bulb")) == 0

  wait(1s)
  radio = tab.bounding_box(css(".radio"))
  expect tab.count(css(".bulb")) == 3 and not tab.overflows_horizontally(css("html"))
  for name in ["Ben", "Cleo", "Elsie"] {
    key = "[aria-label='Call {name}']"
    (bulb, face) = (tab.bounding_box(css("{key} .bulb")), tab.bounding_box(css("{key} .portrait")))
    expect bulb.width >= 16.0 and bulb.x + bulb.width <= radio.x + radio.width

    // The name is under the face.
    expect bulb.x >= face.x + face.width and bulb.y + bulb.height <= face.y + face.height
    expect not tab.bounding_boxes(css(".key:not({key})")).any(other => other.overlaps(bulb))
  }

  tab.tap("Helper")
  unlit = tab.bounding_box(css(".radio"))
  expect tab.count(css(".bulb")) == 0 and (unlit.width, unlit.height) == (radio.width, radio.height)
}
