// The rules are proved to keep the secret. These test that the page draws nothing else.
import test_tabs { BrowserTab, css }
import ./playing { ask, open_round, press_square }
import ./rules/deal { Level, deal }
import ./rules/yard { Child }
import ./words

with test_tabs

// Each square's state, dot and tip, and each face on the map.
fn squares_and_faces(tab: BrowserTab) -> List<Text> {
  var found = List<Text>()
  for label in tab.texts(css(".place .name")) {
    place = label.lower_ascii()
    for child in Child.all {
      square = "[data-square={child.name}-{place}]"
      found.push(tab.name_of(css(square)))
      found.push(attribute_if_any(tab, "{square} .dot", "style"))
      found.push(attribute_if_any(tab, "td:has({square})", "data-tip"))
      found.push(
        attribute_if_any(tab, "[data-place={place}] .hider:has(.child-{child.name})", "class")
      )
    }
  }

  found
}

fn attribute_if_any(tab: BrowserTab, selector: Str, name: Str) -> Text {
  if tab.count(css(selector)) == 0 { return "" }
  tab.attribute(css(selector), name) else ""
}

// In both rounds Dev is behind the laundry, and Elsie isn't in the shed.
test "without the helper, no answer changes a square, a tip or a face on the map" {
  set_time_limit(120s)
  level = each(Level.noon, :dusk)
  dealt = deal(level, 48_211) else panic("nothing was dealt")
  tab = open_round("/?round={level.name}-48211")
  tab.click("Helper")
  press_square(tab, "dev-laundry")
  press_square(tab, "elsie-shed")
  before = squares_and_faces(tab)
  for exchange in dealt.solution {
    ask(tab, exchange.question.asked.label, words.about(exchange.question.topic))
    expect squares_and_faces(tab) == before
  }

  expect tab.texts(css(".count")) == ["1 way left"] and tab.is_disabled("Call them out!")
  tab.click("Helper")
  expect squares_and_faces(tab) != before and not tab.is_disabled("Call them out!")
}
