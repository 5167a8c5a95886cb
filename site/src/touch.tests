// The page on a phone, which has no pointer to rest on a square and no keyboard.
import test_tabs { BrowserTab, css, open_blank_tab, wait }
import ./playing { ask, rows }

with test_tabs

fn open_on_phone(address: Str, width: Int = 390) -> BrowserTab {
  tab = open_blank_tab()
  tab.add_touch_screen()
  tab.resize(width, 800)
  tab.visit(address)
  tab.tap("Ready or not!")
  tab.tap("Sound")
  tab
}

fn cell(square: Str) -> Text { css("td:has([data-square={square}])") }

const oak_reason = "With Ada up the oak, Ben would have said yes to question 1."

test "a tap on one of the helper's crosses says why, until the next tap" {
  tab = open_on_phone("/?round=noon-2")
  ask(tab, "Ben", "where Ada is")
  before = rows(tab)
  tab.tap(cell("ada-oak"))
  wait(1m)
  expect tab.is_visible(oak_reason) and rows(tab) == before
  tab.tap(css("h2", text: "Notebook"))
  expect not tab.is_visible(oak_reason) and rows(tab) == before
}

test "without the helper, the same tap places the child and gives no reason" {
  tab = open_on_phone("/?round=noon-2")
  tab.tap("Helper")
  ask(tab, "Ben", "where Ada is")
  tab.tap(cell("ada-oak"))
  wait(1s)
  expect rows(tab)[3] == "Px.x." and not tab.is_visible(oak_reason)
}

test "How to play says what earns each star, and so that Hint costs one" {
  tab = open_on_phone("/?round=noon-2")
  tab.tap("How to play")
  expect tab.texts(css(".help li")).has(
    "Three stars: one for finding all five, one for being certain within par with no peek, and one for being certain with no helper or hints. For that one, turn the helper off before you put your first question together."
  )
}
