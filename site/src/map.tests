import math { tau }
import test_tabs { BrowserTab, css }
import ./playing { on_map, open_round, open_sample }

with test_tabs

fn has_line(tab: BrowserTab, from: Str, to: Str, arrows: Int) -> Bool {
  tab.count(css(".sight[data-from={from}][data-to={to}] path")) == arrows
}

test "the map draws each view, with an arrow for each direction" {
  tab = open_sample()
  expect tab.texts(css(".place .name")) == ["Shed", "Laundry", "Tent", "Oak", "Kennel"]
  expect tab.count(css(".sight")) == 6
  expect has_line(tab, "shed", "tent", 2) and has_line(tab, "shed", "oak", 2)
  expect has_line(tab, "oak", "tent", 1) and has_line(tab, "kennel", "oak", 1)
  expect has_line(tab, "laundry", "tent", 1) and has_line(tab, "laundry", "oak", 1)
}

test "pointing at a place lights up what it sees, and not what sees it" {
  tab = open_sample()
  tab.hover(on_map("oak"))
  expect tab.texts(css("figcaption")) == ["The oak sees the shed and the tent."]
  expect tab.texts(css(".seen .name")) == ["Shed", "Tent", "Oak"]
  expect tab.count(css(".sight.lit")) == 2
}

test "only the children who were glimpsed are on the map" {
  tab = open_sample()
  expect tab.count(css(".hider")) == 2
  expect tab.count(on_map("kennel", part: ".hider .child-ben")) == 1
  expect tab.count(on_map("laundry", part: ".hider .child-dev")) == 1
}

test "an address that names no round deals one at the first level" {
  tab = open_round(each("/", "/?round=nonsense"))
  expect tab.count(css(".level-noon .place")) == 5
}

// The numbers in an element's transform, such as "translate(3 4) rotate(90)".
fn transform_of(tab: BrowserTab, target: Str) -> List<F64> {
  text = tab.attribute(target, "transform") else panic("it has no transform")
  text.replace("(", " ").replace(")", " ").words().list().filter_map(word => word.to_float())
}

fn is_beside(tab: BrowserTab, place: Str, x: F64, y: F64) -> Bool {
  middle = transform_of(tab, on_map(place))
  (x - middle[0]).hypot(y - middle[1]) < 73.0
}

test "a one-way arrow starts at the place that sees, and ends at the place that's seen" {
  (from, to) = each(("oak", "tent"), ("kennel", "oak"), ("laundry", "tent"), ("laundry", "oak"))
  tab = open_sample()
  line = ".sight[data-from={from}][data-to={to}]"
  [x, y, degrees] = transform_of(tab, css(line)) else panic("the transform has another form")
  (length, angle) = (transform_of(tab, css("{line} path"))[0], degrees * tau / 360.0)
  expect is_beside(tab, from, x, y)
  expect is_beside(tab, to, x + length * angle.cos(), y + length * angle.sin())
}

test "a mouse click, Enter and Space choose a place as the topic" {
  tab = open_round("/?round=noon-14")
  tab.click("Hint")
  oak = on_map("oak")
  key = each(none, some("enter"), some("space"))
  if key is some(name) { tab.press_in(oak, name) } else { tab.click(oak) }
  expect tab.texts(css(".screen .line")) == ["Ada, do you know who is up the oak?"]
}
