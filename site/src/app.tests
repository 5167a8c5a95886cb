// The page as a whole: its size, its sound and its tips. Each rule's tests are in the file that's
// named for it, and playing.tests has the steps that they share.
import test_tabs { BrowserTab, css, open_tab, role, wait }
import ./playing { advice, ask, on_grid, open_round, open_sample, peek, reply, settle, ways_left }

with test_tabs

test "the first round in README.md goes just as shown" {
  tab = open_sample()
  expect tab.has_text(css(".opening"), "Ben hide in the kennel and Dev hide behind the laundry")
  expect ways_left(tab) == "6 ways left"
  ask(tab, "Ben", "where Ada is")
  expect reply(tab) == "I don’t know." and ways_left(tab) == "4 ways left"
  ask(tab, "Ada", "where Cleo is")
  expect reply(tab) == "I don’t know either." and advice(tab) == "That settles it!"
  for square in ["ada-tent", "cleo-oak", "elsie-shed"] {
    expect tab.attribute(on_grid(square), "data-status") == "certain"
  }

  tab.click("Call them out!")
  expect tab.is_visible("Found them all!") and tab.is_visible("It took 2 questions. Par is 3.")
  expect tab.count(css(".earned")) == 2
}

test "the page fits a phone, a tablet and a laptop, in play and afterward" {
  set_time_limit(120s)
  tab = open_round("/?round=sunset-2")
  tab.resize(each(320, 390, 820, 1180), 800)
  expect not tab.overflows_horizontally(css("html"))
  while not tab.is_disabled("Hint") {
    tab.click("Hint")
    tab.click("Ask")
  }

  tab.click("Call them out!")
  expect tab.is_visible("Found them all!") and not tab.overflows_horizontally(css("html"))
}

test "nothing that's pressed at random breaks the page" {
  set_time_limit(120s)
  tab = open_sample()
  if each(false, true) { settle(tab) }
  tab.run_random_steps(80)
}

test "a round plays with sound, which stays off once it's been turned off" {
  set_time_limit(120s)
  tab = open_tab("/?round=noon-2")
  tab.click("Ready or not!")
  settle(tab)
  tab.click("Call them out!")
  expect tab.is_visible("Found them all!")
  expect tab.attribute("Sound", "aria-pressed") == "true"
  tab.click("Sound")
  tab.reload()
  expect tab.attribute("Sound", "aria-pressed") == "false"
}

// The tips that appear as the focus goes once round the page.
fn tips_by_keyboard(tab: BrowserTab) -> List<Text> {
  var tips = List<Text>()
  tab.focus("New round")
  for _ in 0..tab.count(css("button, input, summary, [tabindex]")) {
    tab.press("tab")
    wait(1s)
    tips.append(tab.texts(role(:tooltip)))
  }

  tips
}

test "every tip that the pointer can bring up, the keyboard can too" {
  set_time_limit(120s)
  tab = open_sample()
  ask(tab, "Ben", "where Ada is")
  peek(tab, "in the shed")
  if each(false, true) {
    ask(tab, "Ada", "where Cleo is")
    tab.click("Call them out!")
  }

  seen = tips_by_keyboard(tab).map(tip => ":not([data-tip=\"{tip}\"])").join("")
  expect tab.count(css("[data-tip]:not([disabled]){seen}")) == 0
}
