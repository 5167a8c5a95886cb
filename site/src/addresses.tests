// An address opens the round that it names, or else the player is told that it didn't.
import random
import test_tabs { BrowserTab, css, wait }
import ./playing { ask, is_on_screen, open_on_phone, open_round, open_sample }
import ./rules/code
import ./rules/deal { deal }

with test_tabs

const notice = "That link doesn’t name a round, so here’s a new one."

test "a damaged link deals a new round and says so, until a reload" {
  address = "/?round={each("noon-2.", "dawn-3", "dusk-1000000", "")}"
  tab = open_round(address)
  expect tab.is_visible(notice)
  wait(1m)
  expect tab.is_visible(notice)

  (dealt, places) = (tab.address(), tab.texts(css(".place .name")))
  expect dealt.starts_with("/?round=noon-") and dealt != address and dealt != "/?round=noon-2"
  tab.reload()
  expect tab.address() == dealt and tab.texts(css(".place .name")) == places
  expect not tab.is_visible(notice)
}

test "a good link has no notice, and nor has an address with no round" {
  tab = open_round(each("/?round=dusk-12", "/", "/?from=ada"))
  expect not tab.is_visible(notice)
}

// What a message may do to a link: cut it short, or put something in it or on its end.
const scraps: List<Text> = [
  "", ".", ")", ",", "!", "%20", "%", "%FF", "%E2%80%A6", "/", "-", "7", "x",
]

test "whatever is done to a link, it opens the round that it spells or has the notice" (
  kept: u8,
  scrap: u8,
  keeps_rest: Bool,
  was_playing: Bool,
) {
  set_time_limit(120s)
  name = "noon-12"
  cut = kept % (name.size + 1)
  damage = scraps[scrap % scraps.size]
  address = "/?round={name[..cut]}{damage}{if keeps_rest { name[cut..] } else { "" }}"
  tab = if was_playing { open_sample() } else { open_round(address) }
  if was_playing { tab.visit(address) }
  expect tab.is_visible(notice) == (tab.address() != address)
}

test "the notice stays through play, until it's dismissed or another round starts" {
  tab = open_round("/?round")
  ask(tab, "Ben", "where Ada is")
  tab.click("New round")
  tab.click("Keep playing")
  wait(1h)
  expect tab.is_visible(notice)

  button = each("Dismiss", "New round", "Dusk, 0 stars")
  tab.click(button)
  if button != "Dismiss" { tab.click("Give up") }
  wait(1s)
  expect not tab.is_visible(notice)
}

// This is where a test's tab finds the page.
const site = "https://page.test"

fn copy_link(tab: BrowserTab) -> Text {
  tab.click("Copy a link to this round")
  tab.copied() else panic("nothing was copied")
}

test "the link that's copied is the whole address, and deals a friend the round afresh" {
  tab = open_round("/?round=noon-7")
  unplayed = tab.screen()
  ask(tab, "Ada", "where Ben is")
  link = copy_link(tab)
  expect link == "{site}/?round=noon-7"
  expect open_round(link[site.size..], browser: "friend").screen() == unplayed

  tab.click("New round")
  tab.click("Give up")
  expect tab.address() != "/?round=noon-7" and copy_link(tab) == site + tab.address()
}

test "Back past a link with a # leaves the address naming the round that's on the screen" {
  tab = open_round("/?round=noon-7")
  tab.visit("/?round=noon-7#x")
  tab.click("Night, 0 stars")
  ask(tab, "Ada", "where Ben is")
  (night, played) = (tab.address(), tab.screen())
  tab.back()
  expect tab.address() == night and tab.screen() == played and copy_link(tab) == site + night
  tab.reload()
  expect tab.screen() == played
  tab.forward()
  expect tab.screen() == played and copy_link(tab) == site + night

  tab.visit("/?round=noon-7")
  tab.visit(night)
  expect tab.count(css(".turn")) == 1 and tab.is_visible("Pip is 12 steps from the can")
}

type Hop = fragment | link | button | back | forward | reload

fn round_in(address: Str) -> Text { address.cut('#').0.strip_prefix("/?round=") else "" }

fn shows_yard_of(tab: BrowserTab, name: Str) -> Bool {
  named = code.parse(name) else return false
  yard = (deal(named.level, named.seed) else return false).yard
  tab.texts(css(".place .name")) == yard.places.map(it => "{it.label}")
    and tab.count(css(".sight path")) == yard.sights.size
}

// One question is asked in each round as it's first seen, so that there's work to lose.
test "through any history, the address and the link name the round on the screen, with its work" {
  set_time_limit(120s)
  var dice = random.new(each(0..8))
  tab = open_sample()
  ask(tab, "Ada", "where Ben is")
  var seen = Set.of([round_in(tab.address())]), behind = 0, ahead = 0
  for count in 3..28 {
    match Hop.all[dice.below(Hop.all.size)] {
      :fragment => {
        tab.visit("/?round={round_in(tab.address())}#{count}")
        (behind, ahead) = (behind + 1, 0)
      }
      :link => {
        tab.visit("/?round=noon-{count}")
        (behind, ahead) = (behind + 1, 0)
      }
      :button => {
        tab.click("New round")
        tab.click("Give up")
      }
      :back => if behind > 0 {
        tab.back()
        (behind, ahead) = (behind - 1, ahead + 1)
      }
      :forward => if ahead > 0 {
        tab.forward()
        (behind, ahead) = (behind + 1, ahead - 1)
      }
      :reload => tab.reload()
    }

    name = round_in(tab.address())
    if not seen.has(name) { ask(tab, "Ada", "where Ben is") }
    seen.add(name)
    expect shows_yard_of(tab, name) and tab.count(css(".turn")) == 1
    expect copy_link(tab) == site + tab.address()
  }

  for name in seen {
    tab.visit("/?round={name}")
    expect tab.count(css(".turn")) == 1
  }
}

test "an address that names no round deals one at the first level" {
  tab = open_round(each("/", "/?round=nonsense"))
  expect tab.count(css(".level-noon .place")) == 5
}

test "a first visitor with a damaged link can close How to play, and then has the notice in sight" {
  tab = open_on_phone("/?round=noon-2.", width: 320)
  expect is_on_screen(tab, notice, 320)
}
