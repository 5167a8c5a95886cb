import ./deal { Level }
import ./marks { Marks }
import ./question { topics_for }
import ./round { Round }
import ./samples { deal_of, round_of, sample_round, where_is }
import ./yard { Child }

fn advice_for(round: Round, placed: [Square], has_helper: Bool = true) -> Advice {
  var marks = Marks()
  for square in placed { marks.toggle_placed(square) }
  sheet = Sheet { ways: round.known.open(), marks }
  warn_of_misfit(round.known, sheet, has_helper) else advise(round.known)
}

test "the advice follows the round" {
  var round = sample_round()
  expect advice_for(round, []) == :begin
  round.ask(where_is(:ben, :ada))
  expect advice_for(round, []) == :carry_on
  var wasteful = copy round
  for _ in 0..4 { wasteful.ask(where_is(:ben, :ada)) }
  expect advice_for(wasteful, []) == :last_call and hint(wasteful.known) is none
  round.ask(where_is(:ada, :cleo))
  expect advice_for(round, []) == :settled and hint(round.known) is none
}

// Each placement is possible alone, but together they leave Ada the oak, where Ben would see her.
test "only the helper says which answer the placements don't fit" {
  var round = sample_round()
  round.ask(where_is(:ben, :ada))
  placed = [Square { child: :cleo, place: :shed }, Square { child: :elsie, place: :tent }]
  expect advice_for(round, placed) == :misfit(0)
  expect advice_for(round, placed, has_helper: false) == :carry_on
}

test "the hints settle a round in par" {
  var round = round_of(each(Level.noon, :teatime, :dusk, :night), 5)
  while hint(round.known) is some(question) { round.ask(question) }
  expect round.known.open().size == 1 and round.known.turns.size == round.known.par
}

// With two ways left, each child can either tell them apart in both or in neither.
test "a player is stuck if everyone has the same two ways in mind" {
  var round = round_of(:night, 0)
  for asked in Child.all {
    for topic in topics_for(asked, round.known.talk.yard) {
      question = Question { asked, topic }
      if foreseen_answer(round.known, question) is none { round.ask(question) }
    }
  }

  expect round.known.talk.ways.size == 2 and round.known.can_ask()
  expect advice_for(round, []) == :stuck and hint(round.known) is none
}

test "a way out becomes a dead end when there's no time left to hear what the children learn" {
  var round = round_of(:noon, 75)
  for _ in 0..3 {
    round.ask(where_is(:elsie, :dev))
    expect advice_for(round, []) == :way_out and hint(round.known) is not none
  }

  round.ask(where_is(:elsie, :dev))
  expect round.known.steps_left() == 1 and advice_for(round, []) == :stuck
}

test "an answer is foreseen only if it's the same in every open way" {
  expect foreseen_answer(sample_round().known, where_is(:ben, :dev)) == false
  expect foreseen_answer(sample_round().known, where_is(:ben, :ada)) is none
}

test "a square was ruled out by the turn that took its last way" {
  var round = sample_round()
  round.ask(where_is(:ben, :ada))
  round.ask(where_is(:ada, :cleo))
  expect turn_ruling_out(round.known, Square { child: :ada, place: :oak }) == 0
  expect turn_ruling_out(round.known, Square { child: :ada, place: :shed }) == 1
  expect turn_ruling_out(round.known, Square { child: :ada, place: :tent }) is none
  expect turn_ruling_out(round.known, Square { child: :ada, place: :kennel }) is none
}

// Ben and Dev know in the second of these twins, and not in the first.
test "a child who knows gets a bulb only once the player could tell" {
  (seed, really_knows) = each((44_756, false), (132_243, true))
  dealt = deal_of(:noon, seed)
  var round = Round(dealt)
  round.ask(where_is(:elsie, :ada))
  everyone = Question { asked: :ben, topic: :everyone }
  expect round.known.talk.answer(everyone, dealt.truth) == really_knows
  expect bulbs(round.known, true).is_empty()
  round.ask(where_is(:cleo, :dev))
  expect bulbs(round.known, true) == [:ben] and bulbs(round.known, false).is_empty()
}

test "a whisper can show that a child already knew" {
  var round = round_of(:noon, 132_243)
  round.ask(where_is(:elsie, :ada))
  round.whisper(Question { asked: :dev, topic: :everyone })
  expect bulbs(round.known, true).has(:dev)
}

// The helper costs no star until a question is put together, so it mustn't show a bulb before then.
test "nobody has a bulb before the first question, even after a peek" {
  start = round_of(each(Level.all), each(0..4))
  expect bulbs(start.known, true).is_empty()
  for place in start.known.talk.yard.places {
    var round = copy start
    round.peek(place)
    expect bulbs(round.known, true).is_empty()
  }
}
