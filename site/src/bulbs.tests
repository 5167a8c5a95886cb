// The light bulbs on the Call keys of the children who know where everyone is.
import test_tabs { BrowserTab, css, role, wait }
import ./playing { ask, has_left, open_round, peek, take_hint, turns, whisper }
import ./rules/yard { Child }

with test_tabs

const description = "Knows where everyone is"

// Who has a bulb. Just those keys have the description and the tip, and nothing else has a bulb.
fn lit(tab: BrowserTab) -> List<Child> {
  children =
    Child.all.filter(child => tab.count(css("[aria-label='Call {child.label}'] .bulb")) > 0)
  expect tab.count(css(".bulb")) == children.size
  for child in Child.all {
    for attribute in ["aria-description", "data-tip"] {
      expect tab.attribute("Call {child.label}", attribute)
        == if children.has(child) { description } else { none }
    }
  }

  children
}

test "bulbs light as the children catch up, last over a reload, and go with a new round" {
  tab = open_round("/?round=noon-7")
  expect lit(tab) == []
  ask(tab, "Ada", "where Ben is")
  expect has_left(tab, "3 ways", "4 steps") and lit(tab) == [:elsie]
  ask(tab, "Ben", "where Elsie is")
  expect has_left(tab, "2 ways", "3 steps") and lit(tab) == [:dev, :elsie]
  expect turns(tab, "answer") == ["I don’t know.", "I don’t know either."]
  tab.reload()
  expect lit(tab) == [:dev, :elsie]
  tab.click("Night, 0 stars")
  tab.click("Give up")
  expect has_left(tab, "720 ways", "13 steps") and lit(tab) == []
}

test "a whisper teaches nobody enough for a bulb, where the same answer aloud does" {
  tab = open_round("/?round=noon-7")
  whisper(tab, "Ada", "where Ben is")
  expect has_left(tab, "3 ways", "4 steps") and lit(tab) == []
  ask(tab, "Ada", "where Ben is")
  expect turns(tab, "narrowed") == ["6 → 3 ways", "nothing new"]
  expect lit(tab) == [:elsie]
}

test "Hint may choose a child with a bulb, who can be asked aloud or in a whisper" {
  tab = open_round("/?round=noon-75")
  ask(tab, "Elsie", "where Dev is")
  expect has_left(tab, "2 ways", "4 steps") and lit(tab) == [:ada, :cleo]
  expect take_hint(tab) == "Ada, do you know where Cleo is?"
  tab.click("Ask")
  expect has_left(tab, "2 ways", "3 steps") and lit(tab) == [:ada, :cleo]
  whisper(tab, "Cleo", "where everyone is")
  expect turns(tab, "answer") == ["Yes, I know!", "Yes, I know!", "Yes, I know!"]
}

test "the bulbs come and go with the helper" {
  tab = open_round("/?round=noon-14")
  tab.click("Helper")
  ask(tab, "Ada", "where Dev is")
  expect has_left(tab, "4 ways", "4 steps") and lit(tab) == []
  tab.click("Helper")
  expect lit(tab) == [:ben, :cleo, :elsie]
  tab.click("Helper")
  expect lit(tab) == []
}

test "saying yes isn't enough for a bulb" {
  tab = open_round("/?round=teatime-12")
  ask(tab, "Ada", "where Elsie is")
  expect has_left(tab, "12 ways", "7 steps") and lit(tab) == []
  ask(tab, "Cleo", "where Dev is")
  expect has_left(tab, "6 ways", "6 steps") and lit(tab) == []
  expect turns(tab, "answer") == ["Yes, I know!", "Yes, I know!"]
}

// Ben and Dev know from the first answer on, but in some of the five ways left they wouldn't.
test "a peek can show that a child already knew" {
  tab = open_round("/?round=noon-132243")
  ask(tab, "Elsie", "where Ada is")
  expect lit(tab) == []
  peek(tab, "in the barrel")
  expect lit(tab) == [:ben, :dev]
}

test "pointing at a key with a bulb, or tabbing to it, says what the bulb means" {
  tab = open_round("/?round=noon-14")
  ask(tab, "Ada", "where Dev is")
  by_keyboard = each(false, true)
  for child in Child.all {
    if by_keyboard { tab.press("tab") } else { tab.hover("Call {child.label}") }
    wait(1s)
    expect tab.texts(role(:tooltip)).join("")
      == if child is :ben | :cleo | :elsie { description } else { "" }
  }
}
