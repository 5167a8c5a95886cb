import test_tabs { BrowserTab, css }
import ./playing { open_round, open_sample }

with test_tabs

fn has_line(tab: BrowserTab, from: Str, to: Str, arrows: Int) -> Bool {
  tab.count(css(".sight[data-from={from}][data-to={to}] path")) == arrows
}

test "the map draws each view, with an arrow for each direction" {
  tab = open_sample()
  expect tab.texts(css(".place .name")) == ["Shed", "Laundry", "Tent", "Oak", "Kennel"]
  expect tab.count(css(".sight")) == 6
  expect has_line(tab, "shed", "tent", 2) and has_line(tab, "shed", "oak", 2)
  expect has_line(tab, "oak", "tent", 1) and has_line(tab, "kennel", "oak", 1)
  expect has_line(tab, "laundry", "tent", 1) and has_line(tab, "laundry", "oak", 1)
}

test "pointing at a place lights up what it sees, and not what sees it" {
  tab = open_sample()
  tab.hover(css("[data-place=oak]"))
  expect tab.texts(css("figcaption")) == ["The oak sees the shed and the tent."]
  expect tab.texts(css(".seen .name")) == ["Shed", "Tent", "Oak"]
  expect tab.count(css(".sight.lit")) == 2
}

test "only the children who were glimpsed are on the map" {
  tab = open_sample()
  expect tab.count(css(".hider")) == 2
  expect tab.count(css("[data-place=kennel] .hider .child-ben")) == 1
  expect tab.count(css("[data-place=laundry] .hider .child-dev")) == 1
}

test "an address that names no round deals one at the first level" {
  tab = open_round(each("/", "/?round=nonsense"))
  expect tab.count(css(".level-noon .place")) == 5
}
