import ./rules/samples { in_order, sample_round, small_yard, where_is, who_is_at }

expect listed(["a"]) == "a"
expect listed(["a", "b", "c"], conjunction: "or") == "a, b or c"

test "a no is an echo only after another child's no" {
  no = Exchange { question: where_is(:ada, :ben), knew: false }
  other = Exchange { question: where_is(:ben, :ada), knew: false }
  expect reply(no, other) == "I don’t know either."
  expect reply(no, no) == "I don’t know." and reply(no, none) == "I don’t know."
  expect reply(no, Exchange { ..other, knew: true }) == "I don’t know."
}

fn replies(known: Known) -> List<Text> {
  var said = List<Text>()
  for at, turn in known.turns {
    if turn.event.exchange() is some(exchange) { said.push(reply_on(known, at, exchange)) }
  }

  said
}

// A peek between two noes has always broken the echo.
test "a whisper is never an echo, and neither makes nor breaks one" {
  (whispered, answer) =
    each((where_is(:ada, :cleo), "I don’t know."), (where_is(:ben, :cleo), "Yes, I know!"))
  has_peeked = each(false, true)
  var round = sample_round()
  round.ask(where_is(:ben, :ada))
  if has_peeked { round.peek(:shed) }
  round.whisper(whispered)
  round.ask(where_is(:ada, :cleo))
  last = if has_peeked { "I don’t know." } else { "I don’t know either." }
  expect replies(round.known) == ["I don’t know.", answer, last]
}

test "a whisper is counted in the tally, and named like any other answer" {
  var round = sample_round()
  round.ask(where_is(:ben, :ada))
  round.whisper(where_is(:ada, :cleo))
  expect turn_name(round.known, 1) == "answer 2"
  expect victory(round.known) == "It took 2 questions. Par is 3."
  expect ruling_out(round.known, Square { child: :ada, place: :shed })
    == "With Ada in the shed, Ada would have said yes to question 2."
}

test "a child's doubts include an empty place" {
  in_mind = [in_order(), Way { ..in_order(), cleo: :kennel }].list()
  expect explaining(:unsure(in_mind), who_is_at(:ada, :tent), small_yard())
    == "For all she knew, it was Cleo or nobody."
  expect explaining(:unsure(in_mind), Question { asked: :ben, topic: :everyone }, small_yard())
    == "For all he knew, they were hiding in any of 2 ways."
}

test "a peek is named in the tally, and as the reason for a cross" {
  var round = sample_round()
  round.ask(where_is(:ben, :ada))
  round.peek(:tent)
  round.ask(where_is(:ben, :cleo))
  expect turn_name(round.known, 1) == "your peek" and turn_name(round.known, 2) == "answer 3"
  expect victory(round.known) == "It took 2 questions and a peek. Par is 3."
  expect ruling_out(round.known, Square { child: :ada, place: :shed })
    == "Your peek ruled this out."
  expect ruling_out(round.known, Square { child: :elsie, place: :oak })
    == "With Elsie up the oak, Ben would have said no to question 3."
}

test level_summary {
  :sunset => "7 places, and you see 2 children hide"
  :dusk   => "6 places, and you see 1 child hide"
  :night  => "6 places, and you see nobody hide"
}
