// Looking back on a round that's over.
import test_tabs { css, role }
import ./playing { advice, ask, open_sample, peek, place, rows, settle }

with test_tabs

test "each answer is explained once the round is over, and not before" {
  tab = open_sample()
  settle(tab)
  ask(tab, "Dev", "where Elsie is")
  ask(tab, "Ben", "where Cleo is")
  ask(tab, "Ben", "who is in the shed")
  expect tab.count(css(".why")) == 0 and not tab.is_visible("Inside their heads")
  tab.click("Call them out!")
  expect tab.is_visible("Inside their heads")
  expect tab.texts(css(".why")).reversed() == [
    "For all he knew, Ada was in the shed, behind the laundry or in the tent.",
    "For all she knew, Cleo was behind the laundry or up the oak.",
    "He couldn’t see it, but worked it out from answer 1.",
    "He could see it for himself.",
    "For all he knew, it was Dev or Elsie.",
  ]
}

test "a child's notebook can be read at any moment of the round" {
  tab = open_sample()
  settle(tab)
  tab.click("Call them out!")
  tab.click(role(:tab, "Dev"))
  expect tab.texts(css("figcaption")) == ["The laundry sees the tent and the oak."]
  expect tab.texts(css(".summary")) == ["At the start, Dev had 2 ways in mind."]
  expect rows(tab) == ["x?xx?", "xxx!x", "!xxxx", "xx!xx", "x?xx?"]
  tab.type("Moment", "1")
  expect tab.texts(css(".summary")) == ["After answer 1, Dev had 1 way in mind."]
  expect rows(tab) == ["xxxx!", "xxx!x", "!xxxx", "xx!xx", "x!xxx"]
}

test "a peek is a moment of its own, at which a child learns nothing" {
  tab = open_sample()
  tab.click("Helper")
  peek(tab, "up the oak")
  settle(tab)
  expect advice(tab) == "That settles it! Work out where everyone is, and place them."
  place(tab, ["ada-tent", "elsie-shed"])
  tab.click("Call them out!")
  expect tab.texts(css(".earned"))
    == ["Earned: Found all five", "Earned: Certain with no helper or hints"]

  tab.click(role(:tab, "Ben"))
  for moment, summary in [
    "At the start, Ben had 6 ways in mind.",
    "After your peek, Ben had 6 ways in mind.",
    "After answer 2, Ben had 6 ways in mind.",
    "After answer 3, Ben had 2 ways in mind.",
  ] {
    tab.type("Moment", "{moment}")
    expect tab.texts(css(".summary")) == [summary]
  }
}
