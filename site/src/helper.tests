// The claim on the stars has to be told whether the player had help. This tests what it's told.
import test_tabs { BrowserTab, css }
import ./playing { ask, look, open_round, place, press_square }
import ./rules/yard { Child }

with test_tabs

type Step = switch_helper | choose(Child) | ask_next | mark | peek | reload
type Steps = List<Step> where it.size <= 8

// These settle the sample round.
const questions: List<(Text, Text)> = [("Ben", "where Ada is"), ("Ada", "where Cleo is")]

fn take_step(tab: BrowserTab, step: Step) {
  match step {
    :switch_helper => {}
    :choose(child) => {
      tab.click("Call {child.label}")
      tab.click("Ask where everyone is")
    }
    :ask_next => if questions.get(tab.count(css(".answer:not(.sight)"))) is some((child, topic)) {
      ask(tab, child, topic)
    }
    :mark => if tab.is_enabled(css("[data-square=ada-shed]")) { press_square(tab, "ada-shed") }
    :peek => if tab.is_enabled("Peek") { look(tab, "up the oak") }
    :reload => tab.reload()
  }
}

// Settles the round with the helper off, and makes the right call.
fn earns_third_star(tab: BrowserTab) -> Bool {
  if tab.is_checked("Helper") { tab.click("Helper") }
  for _ in questions { take_step(tab, :ask_next) }
  place(tab, ["ada-tent", "elsie-shed"])
  if tab.is_disabled("Call them out!") { press_square(tab, "cleo-oak") }
  tab.click("Call them out!")
  tab.texts(css(".earned")).has("Earned: Certain with no helper or hints")
}

test "whoever is shown anything that a player with no helper isn't loses the third star" (
  steps: Steps,
) {
  set_time_limit(120s)
  tab = open_round("/?round=noon-2")
  unaided = open_round("/?round=noon-2", browser: "other")
  unaided.click("Helper")
  var was_shown_more = false
  for step in steps {
    if step == :switch_helper { tab.click("Helper") }
    take_step(tab, step)
    take_step(unaided, step)
    if tab.screen().replace("[Helper, on]", "[Helper]") != unaided.screen() {
      was_shown_more = true
    }
  }

  expect earns_third_star(unaided)
  if was_shown_more { expect not earns_third_star(tab) }
}
