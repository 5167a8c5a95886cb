// Steps that the page tests share. Most of them play this round, in which the player has seen Ben
// and Dev hide.
//
//     Ada    tent     sees the shed
//     Ben    kennel   sees the oak
//     Cleo   oak      sees the shed and the tent
//     Dev    laundry  sees the oak and the tent
//     Elsie  shed     sees the oak and the tent
import test_tabs { BrowserTab, open_tab }

pub fn open_sample() -> BrowserTab { open_tab("/?round=noon-2") }

pub fn ask(tab: BrowserTab, child: Str, topic: Str) {
  tab.click("Call {child}")
  tab.click("Ask {topic}")
  tab.click("Ask")
}

pub fn look(tab: BrowserTab, place: Str) {
  tab.click("Peek")
  tab.click("Look {place}")
}
