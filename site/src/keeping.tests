// Nothing that a player makes of a round is lost, unless they agree to give it up.
import json
import test_tabs { BrowserTab, css, open_tab, role }
import ./playing {
  ask, has_left, open_round, open_sample, peek, place, place_correctly, press_square, reply, rows,
  settle, turns, ways_left, whisper,
}
import ./rules/saved { Saved }

with test_tabs

type Work = question | whisper | peek | placement | cross | call

fn do_work(tab: BrowserTab, work: Work) {
  match work {
    :question => ask(tab, "Ben", "where Ada is")
    :whisper => whisper(tab, "Ben", "where Ada is")
    :peek => peek(tab, "up the oak")
    :placement => press_square(tab, "cleo-oak")
    :cross => {
      tab.click("Cross out")
      press_square(tab, "cleo-oak")
      tab.click("Place")
    }
    :call => {
      place(tab, ["ada-shed", "cleo-oak", "elsie-tent"])
      tab.click("Call them out!")
      tab.click("Take the chance")
    }
  }
}

// Coming back to a round

// The ways of leaving a round and coming back to it, with some play elsewhere in between.
type Outing = reload | other_round | broken_link | bare_address | other_tab

fn go_on(tab: BrowserTab, outing: Outing) {
  match outing {
    :reload => tab.reload()
    :other_round => {
      tab.visit("/?round=noon-3")
      tab.click("Helper")
      ask(tab, "Ben", "where Ada is")
      tab.back()
    }
    :broken_link => {
      tab.visit("/?round=noon-2.")
      tab.visit("/?round=noon-2")
    }
    :bare_address => tab.visit("/")
    :other_tab => {
      other = open_sample()
      other.click("Helper")
      ask(other, "Ada", "where Ben is")
      tab.reload()
    }
  }
}

test "a round looks just as it was left, wherever the player has been" {
  set_time_limit(120s)
  work = each(Work.all)
  tab = open_sample()
  tab.click("Helper")
  do_work(tab, work)
  left = tab.screen()
  for outing in Outing.all {
    go_on(tab, outing)
    expect tab.screen() == left
  }
}

test "a reload turns the switch off, and refunds no whisper" {
  set_time_limit(120s)
  tab = open_round("/?round=night-1")
  whisper(tab, "Dev", "where Ada is")
  whisper(tab, "Elsie", "where Ben is")
  peek(tab, "in the kennel")
  tab.click("Whisper")
  tab.reload()
  expect not tab.is_checked("Whisper") and tab.is_visible("1 whisper left")
  expect has_left(tab, "24 ways", "9 steps")

  whisper(tab, "Cleo", "where Ben is")
  expect tab.texts(css(".turn p")).chunks(3).map(turn => turn.join(" | ")) == [
    "4. Cleo, do you know where Ben is? whispered | I don’t know. | 24 → 14 ways",
    "3. You peeked. | Nobody is in the kennel. | 160 → 24 ways",
    "2. Elsie, do you know where Ben is? whispered | I don’t know. | 264 → 160 ways",
    "1. Dev, do you know where Ada is? whispered | Yes, I know! | 720 → 264 ways",
  ]
  expect tab.is_visible("0 whispers left") and tab.is_disabled("Whisper")
  tab.click("New round")
  tab.click("Give up")
  expect tab.is_visible("3 whispers left")
}

test "a reload keeps the round, the marks and the ending" {
  tab = open_sample()
  ask(tab, "Ben", "where Ada is")
  peek(tab, "up the oak")
  press_square(tab, "ada-shed")
  (said, marked) = (tab.texts(css(".turn p")), rows(tab))
  tab.reload()
  expect tab.texts(css(".turn p")) == said and rows(tab) == marked

  place(tab, ["elsie-tent"])
  tab.click("Call them out!")
  tab.click("Take the chance")
  tab.reload()
  expect tab.is_visible("Clang! Pip kicked the can.")
}

test "help is remembered over a reload, and forgotten in the next round" {
  tab = open_sample()
  tab.click("Helper")
  tab.click("Hint")
  tab.reload()
  expect not tab.is_checked("Helper")
  settle(tab)
  place_correctly(tab)
  tab.click("Call them out!")
  expect tab.count(css(".earned")) == 2
  tab.click("Another round")
  saves = json.decode<Map<Text, Saved>>(tab.stored(:session, "rounds") else "")
  expect saves.values().map(saved => saved.was_helped) == [true, false]
}

test "each round keeps its helper's switch, and a link to a new one takes the last choice" {
  tab = open_sample()
  tab.click("Helper")
  tab.visit("/?round=noon-7")
  expect not tab.is_checked("Helper")
  tab.click("Helper")
  tab.visit("/?round=noon-2")
  expect not tab.is_checked("Helper")

  // New round leaves the switch as it is on the screen, though the last choice was to turn it on.
  tab.click("New round")
  expect tab.address() != "/?round=noon-2" and not tab.is_checked("Helper")
  for name in ["noon-14", "noon-7"] {
    tab.visit("/?round={name}")
    expect tab.is_checked("Helper")
  }
}

test "a reload doesn't spoil an unaided round with a helper that another tab turned on" {
  (tab, other) = (open_sample(), open_sample())
  tab.click("Helper")
  settle(tab)
  for _ in 0..2 { other.click("Helper") }
  tab.reload()
  expect not tab.is_checked("Helper") and tab.count(css(".hider")) == 2
}

test "two tabs play their own rounds, and share their best stars" {
  (first, second) = (open_sample(), open_sample())
  first.click("Helper")
  settle(first)
  settle(second)
  place_correctly(first)
  first.click("Call them out!")
  second.click("Call them out!")
  expect first.count(css(".earned")) == 3 and second.count(css(".earned")) == 2
  expect second.is_visible(role(:button, "Noon, 3 stars"))

  // A new visit starts at the first level that hasn't been won.
  expect open_tab("/").count(css(".map.level-teatime")) == 1
}

// Giving a round up

test "no button replaces an unfinished round without asking, unless nothing has been done in it" {
  set_time_limit(120s)
  work = each(Work.question, :whisper, :peek, :placement, :cross)
  tab = open_sample()
  tab.click("New round")
  expect tab.address() != "/?round=noon-2"

  tab.visit("/?round=noon-2")
  do_work(tab, work)
  left = tab.screen()
  for button in ["New round", "Noon, 0 stars", "Dusk, 0 stars"] {
    tab.click(button)
    expect tab.is_visible("Give up this round?")
    tab.click("Keep playing")
    expect tab.screen() == left
  }
}

test "a round in progress is only given up on purpose, and leaves nothing behind" {
  tab = open_sample()
  ask(tab, "Ben", "where Ada is")
  press_square(tab, "cleo-oak")
  tab.click("Call Cleo")
  tab.click("New round")
  tab.click("Keep playing")
  expect tab.count(css(".turn")) == 1 and tab.count(css(".supposed")) == 1
  tab.click("New round")
  tab.click("Give up")
  expect tab.count(css(".turn")) == 0 and tab.count(css(".supposed")) == 0
  expect tab.count(css(".key[aria-pressed=true]")) == 0 and tab.address() != "/?round=noon-2"
}

// Older and damaged saves

test "a round that was saved before there were whispers resumes with them all" {
  saved = `{"code":"noon-2","moves":[{"ask":{"asked":"ben","topic":{"where_is":"ada"}}}],"placed":[],"crossed":[],"has_helper":true,"was_helped":true}`
  tab = open_sample()
  tab.store(:session, "round", saved, is_heard: false)
  tab.store(:session, "rounds", `{"noon-2":` + saved + `}`, is_heard: false)
  tab.reload()
  expect turns(tab, "question") == ["1. Ben, do you know where Ada is?"]
  expect has_left(tab, "4 ways", "4 steps") and tab.is_visible("1 whisper left")
  whisper(tab, "Ada", "where Ben is")
  expect reply(tab) == "Yes, I know!"
}

// An earlier release kept only the latest round, and didn't keep the helper's switch with it.
test "an older save opens, and a helper that comes on with it costs the third star, unless the call has been made" {
  has_called = each(false, true)
  tab = open_sample()
  tab.click("Helper")
  settle(tab)
  place_correctly(tab)
  if has_called { tab.click("Call them out!") }

  saves = json.decode<Map<Text, Saved>>(tab.stored(:session, "rounds") else "")
  tab.store(:session, "round", json.encode(Saved { ..saves["noon-2"], has_helper: none }))
  tab.store(:session, "rounds", none)
  open_sample().click("Helper")
  tab.reload()
  expect tab.count(css(".turn")) == 2
  if not has_called {
    expect tab.is_checked("Helper")
    tab.click("Helper")
    tab.reload()
    tab.click("Call them out!")
  }

  expect tab.count(css(".earned")) == if has_called { 3 } else { 2 }
}

test "saved text that makes no sense doesn't stop the page" {
  tab = open_sample()
  tab.store(:session, "round", `{"code":"noon-2","moves":[{"ask":5}]}`)
  tab.store(:session, "rounds", `{"noon-2":{"moves":[{"ask":5}]}}`)
  tab.store(:local, "profile", `{"best":{"noon":99,"dusk":-1}}`)
  tab.reload()
  expect ways_left(tab) == "6 ways left" and tab.count(css(".levels button")) == 5
}

// Waking a frozen page

// Back can wake a page that the browser had frozen, after a later page in the same tab has played
// on in its round. A test's tab is never frozen, so this hands it the later save. The second write
// makes the page read that again, as waking does.
fn wake(woken: BrowserTab, later: BrowserTab) {
  woken.store(:session, "rounds", later.stored(:session, "rounds"), is_heard: false)
  woken.store(:local, "rounds", "changed")
}

test "a page that Back wakes takes up the later play, and refunds no whisper" {
  (woken, later) = (open_sample(), open_sample())
  woken.click("Whisper")
  later.click("Helper")
  whisper(later, "Ben", "where Ada is")
  press_square(later, "cleo-oak")
  wake(woken, later)
  expect woken.screen() == later.screen() and woken.is_disabled("Whisper")
}

// Two pages of the sample, with the same full notebook. The first has a question left open.
fn with_open_question(button: Str) -> (BrowserTab, BrowserTab) {
  (woken, later) = (open_sample(), open_sample())
  place(woken, ["ada-oak", "cleo-tent", "elsie-shed"])
  place(later, ["ada-oak", "cleo-tent", "elsie-shed"])
  woken.click(button)
  expect woken.is_visible(css("dialog"))
  (woken, later)
}

test "whatever was asked, and however the round moved on, a woken page is just like the later one" {
  set_time_limit(120s)
  (woken, later) = with_open_question(each("Call them out!", "New round", "Dusk, 0 stars"))
  change = each([none] + Work.all.map(work => some(work)))
  if change is some(work) { do_work(later, work) } else { later.click("Helper") }
  wake(woken, later)
  expect woken.screen() == later.screen()
  expect woken.stored(:session, "rounds") == later.stored(:session, "rounds")

  // The question that went doesn't hold up the next.
  woken.click("New round")
  expect woken.is_visible("Give up this round?") == (change != Work.call)
}

test "a question stays open if only another round has moved on, and calls what the notebook shows" {
  (woken, later) = with_open_question("Call them out!")
  later.visit("/?round=noon-3")
  ask(later, "Ben", "where Ada is")
  wake(woken, later)
  woken.click("Take the chance")
  expect woken.texts(css(".mistakes li"))
    == ["Ada was in the tent, not the oak.", "Cleo was up the oak, not the tent."]
}

test "a woken page drops its half-made question just if its round has changed, even by a mark" {
  has_changed = each(false, true)
  (woken, later) = (open_sample(), open_sample())
  woken.click("Call Ben")
  if has_changed { press_square(later, "cleo-oak") }
  wake(woken, later)
  expect woken.is_visible("Ben, do you know …?") == not has_changed
}

test "a woken page that finds its round's save gone plays on" {
  (woken, later) = (open_sample(), open_sample())
  ask(woken, "Ben", "where Ada is")
  played = woken.screen()
  later.store(:session, "rounds", `{}`, is_heard: false)
  wake(woken, later)
  expect woken.screen() == played
}
