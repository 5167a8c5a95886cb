import json
import test_tabs { css, open_tab, role }
import ./playing {
  ask, on_map, open_round, open_sample, peek, place, place_correctly, press_square, reply, rows,
  settle, ways_left,
}
import ./rules/samples { deal_of }
import ./rules/saved { Saved }
import ./rules/yard { Child }
import ./words

with test_tabs

test "each level has its own yard, glimpses and steps" {
  (level, places, ways, steps) =
    each(("Teatime", 6, 24, 8), ("Sunset", 7, 60, 10), ("Dusk", 6, 120, 11), ("Night", 6, 720, 13))
  tab = open_sample()
  tab.click("{level}, 0 stars")
  expect tab.count(css(".place")) == places and ways_left(tab) == "{ways} ways left"
  expect tab.is_visible("Pip is {steps} steps from the can")
  expect tab.address().starts_with("/?round={level.lower_ascii()}-")
}

// The page deals in JavaScript, and this test natively, where rules/links.tests pins the same
// deals.
test "a link at each level opens its round, which the dealer's questions win from the radio" {
  set_time_limit(120s)
  level = each(Level.noon, :teatime, :sunset, :dusk, :night)
  dealt = deal_of(level, 48_211)
  tab = open_round("/?round={level.name}-48211")
  expect tab.texts(css(".place .name")) == dealt.yard.places.map(it => "{it.label}")
  expect tab.count(css(".sight path")) == dealt.yard.sights.size
  expect tab.count(css(".hider")) == level.glimpses
  for spot in dealt.glimpsed { expect tab.count(on_map(spot.name, part: ".hider")) == 1 }

  for exchange in dealt.solution {
    ask(tab, exchange.question.asked.label, words.about(exchange.question.topic))
    expect (reply(tab) == "Yes, I know!") == exchange.knew
  }

  expect ways_left(tab) == "1 way left"
  tab.click("Call them out!")
  expect tab.is_visible("It took {dealt.solution.size} questions. Par is {dealt.solution.size}.")
  for child in Child.all {
    spot = dealt.truth.place_of(child)
    expect tab.count(on_map(spot.name, part: ".hider .child-{child.name}")) == 1
  }
}

test "a round in progress is only given up on purpose, and leaves nothing behind" {
  tab = open_sample()
  ask(tab, "Ben", "where Ada is")
  press_square(tab, "cleo-oak")
  tab.click("Call Cleo")
  tab.click("New round")
  tab.click("Keep playing")
  expect tab.count(css(".turn")) == 1 and tab.count(css(".supposed")) == 1
  tab.click("New round")
  tab.click("Give up")
  expect tab.count(css(".turn")) == 0 and tab.count(css(".supposed")) == 0
  expect tab.count(css(".key[aria-pressed=true]")) == 0 and tab.address() != "/?round=noon-2"
}

test "a reload keeps the round, the marks and the ending" {
  tab = open_sample()
  ask(tab, "Ben", "where Ada is")
  peek(tab, "up the oak")
  press_square(tab, "ada-shed")
  (said, marked) = (tab.texts(css(".turn p")), rows(tab))
  tab.reload()
  expect tab.texts(css(".turn p")) == said and rows(tab) == marked

  place(tab, ["elsie-tent"])
  tab.click("Call them out!")
  tab.click("Take the chance")
  tab.reload()
  expect tab.is_visible("Clang! Pip kicked the can.")
}

test "a reload doesn't spoil an unaided round with a helper that another tab turned on" {
  (tab, other) = (open_sample(), open_sample())
  tab.click("Helper")
  settle(tab)
  for _ in 0..2 { other.click("Helper") }
  tab.reload()
  expect not tab.is_checked("Helper") and tab.count(css(".hider")) == 2
}

test "two tabs play their own rounds, and share their best stars" {
  (first, second) = (open_sample(), open_sample())
  first.click("Helper")
  settle(first)
  settle(second)
  place_correctly(first)
  first.click("Call them out!")
  second.click("Call them out!")
  expect first.count(css(".earned")) == 3 and second.count(css(".earned")) == 2
  expect second.is_visible(role(:button, "Noon, 3 stars"))

  // A new visit starts at the first level that hasn't been won.
  expect open_tab("/").count(css(".map.level-teatime")) == 1
}

test "a win leads on to the next level" {
  tab = open_sample()
  settle(tab)
  tab.click("Call them out!")
  tab.click("On to Teatime")
  expect tab.count(css(".map.level-teatime")) == 1 and tab.count(css(".result")) == 0
}

test "saved text that makes no sense doesn't stop the page" {
  tab = open_sample()
  tab.store(:session, "round", `{"code":"noon-2","moves":[{"ask":5}]}`)
  tab.store(:session, "rounds", `{"noon-2":{"moves":[{"ask":5}]}}`)
  tab.store(:local, "profile", `{"best":{"noon":99,"dusk":-1}}`)
  tab.reload()
  expect ways_left(tab) == "6 ways left" and tab.count(css(".levels button")) == 5
}

test "help is remembered over a reload, and forgotten in the next round" {
  tab = open_sample()
  tab.click("Helper")
  tab.click("Hint")
  tab.reload()
  expect not tab.is_checked("Helper")
  settle(tab)
  place_correctly(tab)
  tab.click("Call them out!")
  expect tab.count(css(".earned")) == 2
  tab.click("Another round")
  saves = json.decode<Map<Text, Saved>>(tab.stored(:session, "rounds") else "")
  expect saves.values().map(saved => saved.was_helped) == [true, false]
}

// An earlier release kept only the latest round, and didn't keep the helper's switch with it.
test "an older save opens, and a helper that comes on with it costs the third star, unless the call has been made" {
  has_called = each(false, true)
  tab = open_sample()
  tab.click("Helper")
  settle(tab)
  place_correctly(tab)
  if has_called { tab.click("Call them out!") }

  saves = json.decode<Map<Text, Saved>>(tab.stored(:session, "rounds") else "")
  tab.store(:session, "round", json.encode(Saved { ..saves["noon-2"], has_helper: none }))
  tab.store(:session, "rounds", none)
  open_sample().click("Helper")
  tab.reload()
  expect tab.count(css(".turn")) == 2
  if not has_called {
    expect tab.is_checked("Helper")
    tab.click("Helper")
    tab.reload()
    tab.click("Call them out!")
  }

  expect tab.count(css(".earned")) == if has_called { 3 } else { 2 }
}

test "a win at Night leads to no other level, and an address with no round comes back to it" {
  set_time_limit(120s)
  tab = open_round("/?round=night-48211")
  expect ways_left(tab) == "720 ways left"
  for ways in [360, 192, 96, 48, 24, 12, 6, 3, 1] {
    tab.click("Hint")
    tab.click("Ask")
    expect ways_left(tab) == "{ways.with_noun("way", "ways")} left"
  }

  tab.click("Call them out!")
  expect tab.is_visible(role(:button, "Night, 2 stars"))
  expect tab.texts(css(".result button")) == ["Another round"]
  ended = tab.screen()
  tab.visit("/")
  expect tab.address() == "/?round=night-48211" and tab.screen() == ended
}
