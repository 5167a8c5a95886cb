// Lulls and dead ends: what the page says and offers once the player can foresee every answer.
import test_tabs { css }
import ./playing {
  advice, ask, has_left, open_round, peek, place, reply, take_hint, turns, ways_left,
}

with test_tabs

const way_out = "You can foresee every answer, but the right one would teach the children something, and then they could tell you more."
const no_way_out = "No one or two questions can rule out a way, and longer runs seldom do."

test "Hint leads out of a lull that two questions can end, and costs the third star" {
  has_helper = each(true, false)
  tab = open_round("/?round=noon-75")
  if not has_helper { tab.click("Helper") }
  ask(tab, "Elsie", "where Dev is")
  expect has_left(tab, "2 ways", "4 steps")
  expect advice(tab) == way_out and tab.is_enabled("Hint")

  var ways_out: List<Text> = ["Ada, do you know where Cleo is?", "Cleo, do you know where Ada is?"]
  for topic in ["where Elsie is", "who is in the shed", "who is in the tent", "where everyone is"] {
    ways_out.extend(["Ada, do you know {topic}?", "Cleo, do you know {topic}?"])
  }

  expect ways_out.has(take_hint(tab))
  tab.click("Ask")
  expect reply(tab) == "Yes, I know!" and has_left(tab, "2 ways", "3 steps")
  expect take_hint(tab).starts_with("Ben, ")
  tab.click("Ask")
  expect has_left(tab, "1 way", "2 steps")

  if not has_helper { place(tab, ["ada-shed", "cleo-barrel", "dev-tent"]) }
  tab.click("Call them out!")
  expect tab.texts(css(".stars li")) == [
    "Earned: Found all five",
    "Earned: Certain within par, with no peek",
    "Missed: Certain with no helper or hints",
  ]
}

test "a way out needs a step for each of its questions" {
  tab = open_round("/?round=noon-75")
  for _ in 0..3 { ask(tab, "Elsie", "where Dev is") }
  expect has_left(tab, "2 ways", "2 steps")
  expect advice(tab) == way_out and tab.is_enabled("Hint")
  ask(tab, "Elsie", "where Dev is")
  expect has_left(tab, "2 ways", "1 step") and tab.is_disabled("Hint")
  expect advice(tab)
    == "Every question now has an answer that you can foresee. You’ll have to guess."
}

test "in a lull with no way out, the advice is to peek" {
  tab = open_round("/?round=noon-22")
  ask(tab, "Elsie", "where Dev is")
  ask(tab, "Cleo", "who is in the kennel")
  expect has_left(tab, "2 ways", "3 steps") and tab.is_disabled("Hint")
  expect advice(tab) == "{no_way_out} It’s time to peek."
}

test "a lull that takes three questions to end is neither a way out nor a dead end" {
  tab = open_round("/?round=teatime-110")
  ask(tab, "Cleo", "who is in the barrel")
  ask(tab, "Elsie", "who is in the tent")
  expect has_left(tab, "2 ways", "6 steps") and tab.is_disabled("Hint")
  expect advice(tab) == "{no_way_out} It’s time to peek."
  ask(tab, "Ada", "where Cleo is")
  expect advice(tab) == way_out and tab.is_enabled("Hint")
  ask(tab, "Cleo", "who is in the shed")
  ask(tab, "Ada", "where Cleo is")
  expect has_left(tab, "1 way", "3 steps")
  expect turns(tab, "answer")
    == ["Yes, I know!", "Yes, I know!", "I don’t know.", "I don’t know either.", "Yes, I know!"]
}

test "once the peek is spent, the advice in a lull doesn't offer it" {
  tab = open_round("/?round=teatime-110")
  ask(tab, "Cleo", "who is in the barrel")
  ask(tab, "Elsie", "who is in the tent")
  peek(tab, "in the tent")
  expect has_left(tab, "2 ways", "4 steps") and tab.is_disabled("Hint")
  expect advice(tab) == "{no_way_out} You may have to guess."
}

test "a way out is still offered after the peek" {
  tab = open_round("/?round=noon-75")
  ask(tab, "Elsie", "where Dev is")
  peek(tab, "in the tent")
  expect has_left(tab, "2 ways", "2 steps") and advice(tab) == way_out
  for _ in 0..2 {
    tab.click("Hint")
    tab.click("Ask")
  }

  expect ways_left(tab) == "1 way left"
}

// The player saw Ben and Elsie hide, and so knows that Ada will say yes. Ben doesn't know that, and
// once he's heard it, his own answer tells the last two ways apart.
test "a player isn't told to give up while an answer could teach the children something" {
  tab = open_round("/?round=noon-75")
  ask(tab, "Elsie", "where Dev is")
  in_lull = advice(tab)
  ask(tab, "Ada", "where Cleo is")
  ask(tab, "Ben", "where Dev is")
  expect turns(tab, "narrowed") == ["6 → 2 ways", "nothing new", "2 → 1 way"]
  tab.click("Call them out!")
  expect tab.is_visible("It took 3 questions. Par is 3.")
  expect in_lull == way_out
}

// These answers leave two ways, and after that every child's answer is the same in both.
test "a player who has run out of useful questions is told so, and can still peek" {
  tab = open_round("/?round=night-0")
  expect tab.is_visible("It’s too dark. You didn’t see anyone hide.")
  for child in ["Ben", "Cleo", "Dev", "Elsie"] { ask(tab, "Ada", "where {child} is") }
  for spot in ["in the shed", "behind the hedge", "in the tent"] {
    ask(tab, "Ada", "who is {spot}")
  }

  ask(tab, "Ben", "where Cleo is")
  for child in ["Ben", "Dev"] { ask(tab, "Cleo", "where {child} is") }
  expect ways_left(tab) == "2 ways left" and tab.is_disabled("Hint")
  expect advice(tab).contains("It’s time to peek, or to guess.")

  for _ in 0..2 { ask(tab, "Ben", "where Cleo is") }
  expect advice(tab).contains("You’ll have to guess.") and tab.is_disabled("Peek")
}
