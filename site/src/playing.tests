// Steps that the page tests share. Most of them play this round, in which the player has seen Ben
// and Dev hide.
//
//     Ada    tent     sees the shed
//     Ben    kennel   sees the oak
//     Cleo   oak      sees the shed and the tent
//     Dev    laundry  sees the oak and the tent
//     Elsie  shed     sees the oak and the tent
import test_tabs { BrowserTab, css, open_tab }
import ./rules/yard { Child }

pub fn open_round(address: Str, browser: Str = "tab") -> BrowserTab {
  tab = open_tab(address, browser: browser)
  if tab.is_visible("Ready or not!") {
    tab.click("Ready or not!")

    // Sound would move each test to Chromium, which is much slower.
    tab.click("Sound")
  }

  tab
}

pub fn open_sample() -> BrowserTab { open_round("/?round=noon-2") }

pub fn ask(tab: BrowserTab, child: Str, topic: Str) {
  tab.click("Call {child}")
  tab.click("Ask {topic}")
  tab.click("Ask")
}

pub fn whisper(tab: BrowserTab, child: Str, topic: Str) {
  tab.click("Whisper")
  ask(tab, child, topic)
}

pub fn look(tab: BrowserTab, place: Str) {
  tab.click("Peek")
  tab.click("Look {place}")
}

pub fn press_square(tab: BrowserTab, square: Str) { tab.click(css("[data-square={square}]")) }

table symbol(status: Str) -> Str {
  "certain"     => "!"
  "ruled out"   => "x"
  "possible"    => "?"
  "placed"      => "P"
  "crossed out" => "X"
  "doesn’t fit" => "."
  else          => "#"
}

// Reads the grid, with a line for each place and a symbol for each child. In the sample, the places
// are the shed, the laundry, the tent, the oak and the kennel.
pub fn rows(tab: BrowserTab) -> List<Text> {
  tab.texts(css(".grid tbody th")).map(place => {
    squares = Child.all.map(child => css("[data-square={child.name}-{place.lower_ascii()}]"))
    squares.map(square => "{symbol(tab.attribute(square, "data-status") else "")}").join("")
  })
}

pub fn place(tab: BrowserTab, squares: [Str]) {
  for square in squares { press_square(tab, square) }
}

// Two noes are enough to settle the sample.
pub fn settle(tab: BrowserTab) {
  ask(tab, "Ben", "where Ada is")
  ask(tab, "Ada", "where Cleo is")
}

pub fn advice(tab: BrowserTab) -> Text { tab.texts(css(".advice")).join("") }

pub fn has_left(tab: BrowserTab, ways: Str, steps: Str) -> Bool {
  tab.texts(css(".count")) == ["{ways} left"] and tab.is_visible("Pip is {steps} from the can")
}

pub fn take_hint(tab: BrowserTab) -> Text {
  tab.click("Hint")
  tab.texts(css(".screen .line")).join("")
}
