// The stars that a win earns, and what costs the third.
import test_tabs { BrowserTab, css }
import ./playing {
  ask, open_round, open_sample, peek, place, place_correctly, press_square, settle, ways_left,
  whisper,
}
import ./rules/yard { Child }

with test_tabs

test "a certain call within par earns two stars with the helper" {
  tab = open_sample()
  settle(tab)
  tab.click("Call them out!")
  expect tab.is_visible("Found them all!") and tab.is_visible("It took 2 questions. Par is 3.")
  expect tab.texts(css(".earned"))
    == ["Earned: Found all five", "Earned: Certain within par, with no peek"]
  expect tab.is_visible("Olly olly oxen free!") and tab.is_focused(css("#result"))
  expect tab.count(css(".path.caught")) == 1 and tab.count(css(".radio")) == 0
}

test "the third star needs the helper to have been off for every answer" {
  glances = each(false, true)
  tab = open_sample()
  tab.click("Helper")
  settle(tab)
  if glances {
    for _ in 0..2 { tab.click("Helper") }
  }

  place_correctly(tab)
  tab.click("Call them out!")
  expect tab.count(css(".earned")) == if glances { 2 } else { 3 }
}

test "picking the first question by the helper's warnings costs the third star" {
  tab = open_sample()
  tab.click("Call Ben")
  tab.click("Ask where Dev is")
  expect tab.is_visible("You can already tell that it’s a no.")
  tab.click("Ask where Ada is")
  tab.click("Helper")
  settle(tab)
  place_correctly(tab)
  tab.click("Call them out!")
  expect tab.count(css(".earned")) == 2
}

test "a helper that works through only a whisper still costs the third star" {
  tab = open_sample()
  tab.click("Helper")
  whisper(tab, "Ben", "where Ada is")
  for _ in 0..2 { tab.click("Helper") }
  settle(tab)
  place_correctly(tab)
  tab.click("Call them out!")
  expect tab.texts(css(".stars li:not(.earned)")) == ["Missed: Certain with no helper or hints"]
}

test "hints fill in questions that settle the round, and cost the third star" {
  tab = open_sample()
  tab.click("Helper")
  for _ in 0..3 {
    tab.click("Hint")
    tab.click("Ask")
  }

  expect tab.is_disabled("Hint") and ways_left(tab) == "1 way left"
  place_correctly(tab)
  tab.click("Call them out!")
  expect tab.count(css(".earned")) == 2
}

// The claim on the stars has to be told whether the player had help. This tests what it's told.

type Step = choose(Child) | ask_next | mark | peek | reload

// Each kind of step comes both before the first answer and after it, apart from the one peek.
const steps: List<Step> = [
  :mark, :choose(:elsie), :reload, :peek, :choose(:ben), :ask_next, :mark, :choose(:ada), :reload,
  :ask_next,
]

// These settle the sample round.
const questions: List<(Text, Text)> = [("Ben", "where Ada is"), ("Ada", "where Cleo is")]

fn take_step(tab: BrowserTab, step: Step) {
  match step {
    :choose(child) => {
      tab.click("Call {child.label}")
      tab.click("Ask where everyone is")
    }
    :ask_next => {
      (child, topic) = questions[tab.count(css(".answer:not(.sight)"))]
      ask(tab, child, topic)
    }
    :mark => press_square(tab, "ada-shed")
    :peek => peek(tab, "up the oak")
    :reload => tab.reload()
  }
}

fn earns_third_star(tab: BrowserTab) -> Bool {
  place(tab, ["ada-tent", "elsie-shed"])
  tab.click("Call them out!")
  tab.texts(css(".earned")).has("Earned: Certain with no helper or hints")
}

test "whoever is shown anything that a player with no helper isn't loses the third star" {
  set_time_limit(120s)
  helped_at = each(0..steps.size)
  tab = open_round("/?round=noon-2")
  unaided = open_round("/?round=noon-2", browser: "other")
  tab.click("Helper")
  unaided.click("Helper")
  var was_shown_more = false
  for at, step in steps {
    if at == helped_at { tab.click("Helper") }
    take_step(tab, step)
    take_step(unaided, step)
    if at == helped_at {
      was_shown_more = tab.screen().replace("[Helper, on]", "[Helper]") != unaided.screen()
        or tab.count(css(".bulb")) > 0
      tab.click("Helper")
    }
  }

  expect earns_third_star(unaided)
  if was_shown_more { expect not earns_third_star(tab) }
}
