// An address opens the round that it names, or else the player is told that it didn't.
import test_tabs { css, open_tab, wait }
import ./playing { ask, open_round }

with test_tabs

const notice = "That link doesn’t name a round, so here’s a new one."

test "a damaged link deals a new round and says so, until a reload" {
  address = "/?round={each("noon-2.", "dawn-3", "dusk-1000000", "")}"
  tab = open_round(address)
  expect tab.is_visible(notice)
  wait(1m)
  expect tab.is_visible(notice)

  (dealt, places) = (tab.address(), tab.texts(css(".place .name")))
  expect dealt.starts_with("/?round=noon-") and dealt != address and dealt != "/?round=noon-2"
  tab.reload()
  expect tab.address() == dealt and tab.texts(css(".place .name")) == places
  expect not tab.is_visible(notice)
}

test "a good link has no notice, and nor has an address with no round" {
  tab = open_round(each("/?round=dusk-12", "/", "/?from=ada"))
  expect not tab.is_visible(notice)
}
