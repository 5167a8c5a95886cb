// The claim on the stars has to be told whether the player had help. This tests what it's told.
import test_tabs { BrowserTab, css }
import ./playing { ask, open_round, peek, place, press_square }
import ./rules/yard { Child }

with test_tabs

type Step = choose(Child) | ask_next | mark | peek | reload

// Each kind of step comes both before the first answer and after it, apart from the one peek.
const steps: List<Step> = [
  :mark, :choose(:elsie), :reload, :peek, :choose(:ben), :ask_next, :mark, :choose(:ada), :reload,
  :ask_next,
]

// These settle the sample round.
const questions: List<(Text, Text)> = [("Ben", "where Ada is"), ("Ada", "where Cleo is")]

fn take_step(tab: BrowserTab, step: Step) {
  match step {
    :choose(child) => {
      tab.click("Call {child.label}")
      tab.click("Ask where everyone is")
    }
    :ask_next => {
      (child, topic) = questions[tab.count(css(".answer:not(.sight)"))]
      ask(tab, child, topic)
    }
    :mark => press_square(tab, "ada-shed")
    :peek => peek(tab, "up the oak")
    :reload => tab.reload()
  }
}

fn earns_third_star(tab: BrowserTab) -> Bool {
  place(tab, ["ada-tent", "elsie-shed"])
  tab.click("Call them out!")
  tab.texts(css(".earned")).has("Earned: Certain with no helper or hints")
}

test "whoever is shown anything that a player with no helper isn't loses the third star" {
  set_time_limit(120s)
  helped_at = each(0..steps.size)
  tab = open_round("/?round=noon-2")
  unaided = open_round("/?round=noon-2", browser: "other")
  tab.click("Helper")
  unaided.click("Helper")
  var was_shown_more = false
  for at, step in steps {
    if at == helped_at { tab.click("Helper") }
    take_step(tab, step)
    take_step(unaided, step)
    if at == helped_at {
      was_shown_more = tab.screen().replace("[Helper, on]", "[Helper]") != unaided.screen()
        or tab.count(css(".bulb")) > 0
      tab.click("Helper")
    }
  }

  expect earns_third_star(unaided)
  if was_shown_more { expect not earns_third_star(tab) }
}
