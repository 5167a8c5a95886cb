// The five levels, and going on from one to the next.
import test_tabs { css, role }
import ./playing { ask, on_map, open_round, open_sample, reply, settle, ways_left }
import ./rules/samples { deal_of }
import ./rules/yard { Child }
import ./words

with test_tabs

test "each level has its own yard, glimpses and steps" {
  (level, places, ways, steps) =
    each(("Teatime", 6, 24, 8), ("Sunset", 7, 60, 10), ("Dusk", 6, 120, 11), ("Night", 6, 720, 13))
  tab = open_sample()
  tab.click("{level}, 0 stars")
  expect tab.count(css(".place")) == places and ways_left(tab) == "{ways} ways left"
  expect tab.is_visible("Pip is {steps} steps from the can")
  expect tab.address().starts_with("/?round={level.lower_ascii()}-")
}

// The page deals in JavaScript, and this test natively, where rules/links.tests pins the same
// deals.
test "a link at each level opens its round, which the dealer's questions win from the radio" {
  set_time_limit(120s)
  level = each(Level.noon, :teatime, :sunset, :dusk, :night)
  dealt = deal_of(level, 48_211)
  tab = open_round("/?round={level.name}-48211")
  expect tab.texts(css(".place .name")) == dealt.yard.places.map(it => "{it.label}")
  expect tab.count(css(".sight path")) == dealt.yard.sights.size
  expect tab.count(css(".hider")) == level.glimpses
  for spot in dealt.glimpsed { expect tab.count(on_map(spot.name, part: ".hider")) == 1 }

  for exchange in dealt.solution {
    ask(tab, exchange.question.asked.label, words.about(exchange.question.topic))
    expect (reply(tab) == "Yes, I know!") == exchange.knew
  }

  expect ways_left(tab) == "1 way left"
  tab.click("Call them out!")
  expect tab.is_visible("It took {dealt.solution.size} questions. Par is {dealt.solution.size}.")
  for child in Child.all {
    spot = dealt.truth.place_of(child)
    expect tab.count(on_map(spot.name, part: ".hider .child-{child.name}")) == 1
  }
}

test "a win leads on to the next level" {
  tab = open_sample()
  settle(tab)
  tab.click("Call them out!")
  tab.click("On to Teatime")
  expect tab.count(css(".map.level-teatime")) == 1 and tab.count(css(".result")) == 0
}

test "a win at Night leads to no other level, and an address with no round comes back to it" {
  set_time_limit(120s)
  tab = open_round("/?round=night-48211")
  expect ways_left(tab) == "720 ways left"
  for ways in [360, 192, 96, 48, 24, 12, 6, 3, 1] {
    tab.click("Hint")
    tab.click("Ask")
    expect ways_left(tab) == "{ways.with_noun("way", "ways")} left"
  }

  tab.click("Call them out!")
  expect tab.is_visible(role(:button, "Night, 2 stars"))
  expect tab.texts(css(".result button")) == ["Another round"]
  ended = tab.screen()
  tab.visit("/")
  expect tab.address() == "/?round=night-48211" and tab.screen() == ended
}
