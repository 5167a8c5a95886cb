// How to play: when it opens, what it says, and that all of it can be read.
import test_tabs { css, open_tab, wait }
import ./playing { open_on_phone, open_round, open_sample }

with test_tabs

test "the rules open on a first visit, and after that only when asked for" {
  tab = open_tab("/")
  heading = "Even a no tells you something"
  expect tab.is_visible(heading)
  tab.click("Ready or not!")
  tab.reload()
  expect not tab.is_visible(heading)
  tab.click("How to play")
  expect tab.is_visible(heading)
  tab.press("escape")
  expect not tab.is_visible(heading)
}

test "How to play scrolls to its last line, and no text shows beneath its button" {
  set_time_limit(120s)
  (width, height) = each((1366, 768), (320, 568))
  tab = open_tab("/")
  tab.resize(width, height)
  wait(1s)
  help = tab.bounding_box(css(".help"))
  for distance in [15.0, 2000.0] {
    (last, backing) = (tab.bounding_box(css(".help > p")), tab.bounding_box(css(".ready")))
    expect last.y + last.height > backing.y and backing.y + backing.height >= help.y + help.height
    expect backing.x <= last.x and backing.x + backing.width >= last.x + last.width
    tab.scroll_by(css(".help"), 0.0, distance)
    wait(1s)
    expect tab.bounding_box(css(".help > p")).y < last.y
  }

  (last, button) = (tab.bounding_box(css(".help > p")), tab.bounding_box("Ready or not!"))
  expect last.y + last.height <= tab.bounding_box(css(".ready")).y
  expect button.y + button.height <= help.y + help.height
}

test "How to play says what a whisper is, and why it's worth spending" {
  tab = open_sample()
  tab.click("How to play")
  expect tab.has_text(css(".help"), "what they see and every answer given aloud.")
  expect tab.has_text(
    css(".help"),
    "Whisper a question, and only you hear the answer. That keeps the children guessing",
  )
}

test "How to play says what a bulb means" {
  tab = open_round("/?round=noon-7")
  tab.click("How to play")
  expect tab.texts(css(".help li")).has(
    "A light bulb on a Call key means that the child knows where everyone is, and will say yes to anything. The helper lights it once that follows from what you’ve seen and heard, so a child with no bulb may know too."
  )
}

test "How to play says what earns each star, and so that Hint costs one" {
  tab = open_on_phone("/?round=noon-2")
  tab.tap("How to play")
  expect tab.texts(css(".help li")).has(
    "Three stars: one for finding all five, one for being certain within par with no peek, and one for being certain with no helper or hints. For that one, turn the helper off before you put your first question together."
  )
}
