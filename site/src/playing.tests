// Steps that the page tests share. Most of them play this round, in which the player has seen Ben
// and Dev hide.
//
//     Ada    tent     sees the shed
//     Ben    kennel   sees the oak
//     Cleo   oak      sees the shed and the tent
//     Dev    laundry  sees the oak and the tent
//     Elsie  shed     sees the oak and the tent
import test_tabs { BrowserTab, css, open_blank_tab, open_tab }
import ./rules/yard { Child }

// Opening the page

// Closes How to play, and turns off the sound, which would move each test to the slower Chromium.
fn finish_first_visit(press: fn(Str)) {
  press("Ready or not!")
  press("Sound")
}

pub fn open_round(address: Str, browser: Str = "tab") -> BrowserTab {
  tab = open_tab(address, browser: browser)
  if tab.is_visible("Ready or not!") { finish_first_visit(button => tab.click(button)) }
  tab
}

pub fn open_sample() -> BrowserTab { open_round("/?round=noon-2") }

const phone_height = 800

pub fn open_on_phone(address: Str, width: Int = 390) -> BrowserTab {
  tab = open_blank_tab()
  tab.add_touch_screen()
  tab.resize(width, phone_height)
  tab.visit(address)
  finish_first_visit(button => tab.tap(button))
  tab
}

// Targets. A square is named as in "ada-oak", and a `part` is a selector for something inside.

pub fn on_map(place: Str, part: Str = "") -> Text { css("[data-place={place}] {part}".trim()) }

pub fn on_grid(square: Str, part: Str = "") -> Text { css("[data-square={square}] {part}".trim()) }

// The cell round a square, which has its tip.
pub fn cell(square: Str) -> Text { css("td:has([data-square={square}])") }

// Playing

pub fn ask(tab: BrowserTab, child: Str, topic: Str) {
  tab.click("Call {child}")
  tab.click("Ask {topic}")
  tab.click("Ask")
}

pub fn whisper(tab: BrowserTab, child: Str, topic: Str) {
  tab.click("Whisper")
  ask(tab, child, topic)
}

pub fn peek(tab: BrowserTab, place: Str) {
  tab.click("Peek")
  tab.click("Look {place}")
}

pub fn take_hint(tab: BrowserTab) -> Text {
  tab.click("Hint")
  tab.texts(css(".screen .line")).join("")
}

pub fn press_square(tab: BrowserTab, square: Str) { tab.click(on_grid(square)) }

pub fn place(tab: BrowserTab, squares: [Str]) {
  for square in squares { press_square(tab, square) }
}

// Two noes are enough to settle the sample.
pub fn settle(tab: BrowserTab) {
  ask(tab, "Ben", "where Ada is")
  ask(tab, "Ada", "where Cleo is")
}

// Puts the sample's three unseen children where they really are.
pub fn place_correctly(tab: BrowserTab) { place(tab, ["ada-tent", "cleo-oak", "elsie-shed"]) }

// Reading the page

pub fn reply(tab: BrowserTab) -> Text { tab.texts(css(".screen .reply")).join("") }

pub fn advice(tab: BrowserTab) -> Text { tab.texts(css(".advice")).join("") }

pub fn ways_left(tab: BrowserTab) -> Text { tab.texts(css(".count")).join("") }

pub fn has_left(tab: BrowserTab, ways: Str, steps: Str) -> Bool {
  ways_left(tab) == "{ways} left" and tab.is_visible("Pip is {steps} from the can")
}

// One part of each turn in the transcript, with the oldest first.
pub fn turns(tab: BrowserTab, part: Str) -> List<Text> {
  tab.texts(css(".turn .{part}")).reversed()
}

table symbol(status: Str) -> Str {
  "certain"     => "!"
  "ruled out"   => "x"
  "possible"    => "?"
  "placed"      => "P"
  "crossed out" => "X"
  "doesn’t fit" => "."
  else          => "#"
}

// Reads the grid, with a line for each place and a symbol for each child. In the sample, the places
// are the shed, the laundry, the tent, the oak and the kennel.
pub fn rows(tab: BrowserTab) -> List<Text> {
  tab.texts(css(".grid tbody th")).map(place => {
    squares = Child.all.map(child => on_grid("{child.name}-{place.lower_ascii()}"))
    squares.map(square => "{symbol(tab.attribute(square, "data-status") else "")}").join("")
  })
}

// Whether a sentence shows whole on a phone of this width.
pub fn is_on_screen(tab: BrowserTab, sentence: Str, width: Int) -> Bool {
  target = css("body *", text: sentence)
  not tab.overflows_horizontally(target) and tab.bounding_boxes(target).all(box => {
    0.0 <= box.x <= F64(width) - box.width and 0.0 <= box.y <= F64(phone_height) - box.height
  })
}
