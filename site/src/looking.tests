// Looking at the map shows a place's view, and changes nothing else.
import test_tabs { BrowserTab, css }
import ./playing { open_sample, settle }

with test_tabs

// How far the player has got when they look. With a child called, any topic would cost a star.
type Stage = blank | child_called | topic_chosen | whisper_ready | hinted | over

fn reach(tab: BrowserTab, stage: Stage) {
  match stage {
    :blank => {}
    :child_called => tab.click("Call Ben")
    :topic_chosen => tab.click("Ask who is up the oak")
    :whisper_ready => for key in ["Whisper", "Call Ben", "Ask where Ada is"] { tab.click(key) }
    :hinted => tab.click("Hint")
    :over => {
      settle(tab)
      tab.click("Call them out!")
    }
  }
}

type Look = tap | hover | focus

// The save has the moves, the marks and whether the player has had help.
fn play_of(tab: BrowserTab) -> (List<Text>, List<Text>, Text?) {
  (tab.texts(css(".screen, .earned")), tab.texts(css(".chosen")), tab.stored(:session, "rounds"))
}

test "no run of looks changes the question or the stars, and each tap lights its view" (
  stage: Stage,
  looks: [(Look, u8); 8],
) {
  set_time_limit(120s)
  tab = open_sample()
  reach(tab, stage)
  before = play_of(tab)
  places = tab.texts(css(".place .name"))
  for (look, choice) in looks {
    place = css("[data-place={places[choice % places.size].lower_ascii()}]")
    match look {
      :tap => {
        tab.tap(place)
        expect tab.texts(css("figcaption")) == [tab.name_of(place)]
      }
      :hover => tab.hover(place)
      :focus => tab.focus(place)
    }

    expect play_of(tab) == before
  }
}
