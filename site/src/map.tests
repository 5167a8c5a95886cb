// What the map draws, and what pointing at a place or pressing it does.
import math { tau }
import test_tabs { BrowserTab, css }
import ./playing {
  ask, on_map, open_on_phone, open_round, open_sample, peek, place_correctly, settle,
}

with test_tabs

fn has_line(tab: BrowserTab, from: Str, to: Str, arrows: Int) -> Bool {
  tab.count(css(".sight[data-from={from}][data-to={to}] path")) == arrows
}

test "the map draws each view, with an arrow for each direction" {
  tab = open_sample()
  expect tab.texts(css(".place .name")) == ["Shed", "Laundry", "Tent", "Oak", "Kennel"]
  expect tab.count(css(".sight")) == 6
  expect has_line(tab, "shed", "tent", 2) and has_line(tab, "shed", "oak", 2)
  expect has_line(tab, "oak", "tent", 1) and has_line(tab, "kennel", "oak", 1)
  expect has_line(tab, "laundry", "tent", 1) and has_line(tab, "laundry", "oak", 1)
}

test "only the children who were glimpsed are on the map" {
  tab = open_sample()
  expect tab.count(css(".hider")) == 2
  expect tab.count(on_map("kennel", part: ".hider .child-ben")) == 1
  expect tab.count(on_map("laundry", part: ".hider .child-dev")) == 1
}

// The numbers in an element's transform, such as "translate(3 4) rotate(90)".
fn transform_of(tab: BrowserTab, target: Str) -> List<F64> {
  text = tab.attribute(target, "transform") else panic("it has no transform")
  text.replace("(", " ").replace(")", " ").words().list().filter_map(word => word.to_float())
}

fn is_beside(tab: BrowserTab, place: Str, x: F64, y: F64) -> Bool {
  middle = transform_of(tab, on_map(place))
  (x - middle[0]).hypot(y - middle[1]) < 73.0
}

test "a one-way arrow starts at the place that sees, and ends at the place that's seen" {
  (from, to) = each(("oak", "tent"), ("kennel", "oak"), ("laundry", "tent"), ("laundry", "oak"))
  tab = open_sample()
  line = ".sight[data-from={from}][data-to={to}]"
  [x, y, degrees] = transform_of(tab, css(line)) else panic("the transform has another form")
  (length, angle) = (transform_of(tab, css("{line} path"))[0], degrees * tau / 360.0)
  expect is_beside(tab, from, x, y)
  expect is_beside(tab, to, x + length * angle.cos(), y + length * angle.sin())
}

test "Pip takes a step for a question, and two for a peek" {
  tab = open_sample()
  expect tab.count(css(".stone:not(.trodden)")) == 5
    and tab.is_visible("Pip is 5 steps from the can")
  ask(tab, "Ben", "where Ada is")
  peek(tab, "up the oak")

  // He's on the third of five stones, which are 126 apart and start at 50.
  expect (tab.attribute(css(".pip"), "style") else "").contains("428px")
  expect tab.count(css(".stone:not(.trodden)")) == 2
    and tab.is_visible("Pip is 2 steps from the can")
  for _ in 0..2 { ask(tab, "Ben", "where Ada is") }
  expect tab.is_visible("Pip is at the can!")
}

// Looking at a place shows its view, and changes nothing else.

test "pointing at a place lights up what it sees, and not what sees it" {
  tab = open_sample()
  tab.hover(on_map("oak"))
  expect tab.texts(css("figcaption")) == ["The oak sees the shed and the tent."]
  expect tab.texts(css(".seen .name")) == ["Shed", "Tent", "Oak"]
  expect tab.count(css(".sight.lit")) == 2
}

test "each tap on a place lights its view, and leaves the question alone" {
  tab = open_on_phone("/?round=noon-14")
  tab.tap("Hint")
  for _ in 0..3 {
    tab.tap(on_map("oak"))
    expect tab.texts(css(".screen .line")) == ["Ada, do you know where Ben is?"]
    expect tab.texts(css("figcaption")) == ["The oak sees the hedge and the barrel."]
    expect tab.texts(css(".seen .name")) == ["Hedge", "Oak", "Barrel"]
    expect tab.count(css(".sight.lit")) == 2
  }
}

test "looking round the map with the helper on costs no star" {
  tab = open_on_phone("/?round=noon-2")
  for spot in ["oak", "shed", "tent"] { tab.tap(on_map(spot)) }
  tab.tap("Call Ben")
  expect tab.texts(css(".screen .line")) == ["Ben, do you know …?"]
  tab.tap("Helper")
  settle(tab)
  place_correctly(tab)
  tab.tap("Call them out!")
  expect tab.count(css(".earned")) == 3
}

// How far the player has got when they look. With a child called, any topic would cost a star.
type Stage = blank | child_called | topic_chosen | whisper_ready | hinted | over

fn reach(tab: BrowserTab, stage: Stage) {
  match stage {
    :blank => {}
    :child_called => tab.click("Call Ben")
    :topic_chosen => tab.click("Ask who is up the oak")
    :whisper_ready => for key in ["Whisper", "Call Ben", "Ask where Ada is"] { tab.click(key) }
    :hinted => tab.click("Hint")
    :over => {
      settle(tab)
      tab.click("Call them out!")
    }
  }
}

type Look = tap | hover | focus

// The save has the moves, the marks and whether the player has had help.
fn play_of(tab: BrowserTab) -> (List<Text>, List<Text>, Text?) {
  (tab.texts(css(".screen, .earned")), tab.texts(css(".chosen")), tab.stored(:session, "rounds"))
}

fn look_at(tab: BrowserTab, look: Look, name: Str) {
  place = on_map(name)
  match look {
    :tap => {
      tab.tap(place)
      expect tab.texts(css("figcaption")) == [tab.name_of(place)]
    }
    :hover => tab.hover(place)
    :focus => tab.focus(place)
  }
}

// Each kind of look follows each kind, at the same place and at another.
test "no look changes the question or the stars, and each tap lights its view" {
  set_time_limit(120s)
  tab = open_sample()
  reach(tab, each(Stage.all))
  before = play_of(tab)
  for first in Look.all {
    for second in Look.all {
      for (look, name) in [(first, "oak"), (second, "oak"), (first, "shed"), (second, "kennel")] {
        look_at(tab, look, name)
        expect play_of(tab) == before
      }
    }
  }
}

// Choosing a place makes it the topic of the question.

test "a mouse click, Enter and Space choose a place as the topic" {
  tab = open_round("/?round=noon-14")
  tab.click("Hint")
  oak = on_map("oak")
  key = each(none, some("enter"), some("space"))
  if key is some(name) { tab.press_in(oak, name) } else { tab.click(oak) }
  expect tab.texts(css(".screen .line")) == ["Ada, do you know who is up the oak?"]
}

test "a place on the map can be clicked to ask about it" {
  tab = open_sample()
  tab.click("Call Ben")
  tab.click(on_map("oak"))
  tab.click("Ask")
  expect tab.texts(css(".screen p")) == ["Ben, do you know who is up the oak?", "Yes, I know!"]
}

test "a mouse and the keyboard still choose a place after a tap" {
  tab = open_sample()
  look_at(tab, :tap, "oak")
  tab.press("enter")
  expect tab.texts(css(".chosen .name")) == ["Oak"]
  tab.click(on_map("shed"))
  expect tab.texts(css(".chosen .name")) == ["Shed"]
}
