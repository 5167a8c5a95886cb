// Looking at the map shows a place's view, and changes nothing else.
import test_tabs { BrowserTab, css }
import ./playing { on_map, open_sample, settle }

with test_tabs

// How far the player has got when they look. With a child called, any topic would cost a star.
type Stage = blank | child_called | topic_chosen | whisper_ready | hinted | over

fn reach(tab: BrowserTab, stage: Stage) {
  match stage {
    :blank => {}
    :child_called => tab.click("Call Ben")
    :topic_chosen => tab.click("Ask who is up the oak")
    :whisper_ready => for key in ["Whisper", "Call Ben", "Ask where Ada is"] { tab.click(key) }
    :hinted => tab.click("Hint")
    :over => {
      settle(tab)
      tab.click("Call them out!")
    }
  }
}

type Look = tap | hover | focus

// The save has the moves, the marks and whether the player has had help.
fn play_of(tab: BrowserTab) -> (List<Text>, List<Text>, Text?) {
  (tab.texts(css(".screen, .earned")), tab.texts(css(".chosen")), tab.stored(:session, "rounds"))
}

fn look_at(tab: BrowserTab, look: Look, name: Str) {
  place = on_map(name)
  match look {
    :tap => {
      tab.tap(place)
      expect tab.texts(css("figcaption")) == [tab.name_of(place)]
    }
    :hover => tab.hover(place)
    :focus => tab.focus(place)
  }
}

// Each kind of look follows each kind, at the same place and at another.
test "no look changes the question or the stars, and each tap lights its view" {
  set_time_limit(120s)
  tab = open_sample()
  reach(tab, each(Stage.all))
  before = play_of(tab)
  for first in Look.all {
    for second in Look.all {
      for (look, name) in [(first, "oak"), (second, "oak"), (first, "shed"), (second, "kennel")] {
        look_at(tab, look, name)
        expect play_of(tab) == before
      }
    }
  }
}

test "a mouse and the keyboard still choose a place after a tap" {
  tab = open_sample()
  look_at(tab, :tap, "oak")
  tab.press("enter")
  expect tab.texts(css(".chosen .name")) == ["Oak"]
  tab.click(on_map("shed"))
  expect tab.texts(css(".chosen .name")) == ["Shed"]
}
