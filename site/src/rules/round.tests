import ./advice { bulbs }
import ./samples { model_knows, round_of, sample_round, where_is }
import ./way { all_ways }

const truth = Way { ada: :tent, ben: :kennel, cleo: :oak, dev: :laundry, elsie: :shed }

fn solved() -> Round {
  var round = sample_round()
  for exchange in round.deal.solution.list() { round.ask(exchange.question) }
  round
}

test "the dealer's questions narrow six ways down to the truth" {
  expect sample_round().known.open().size == 6
  expect solved().known.turns.map(turn => turn.open.size) == [4, 2, 1]
  expect solved().known.open() == [truth] and solved().known.steps_left() == 2
}

test "no question is answered once the steps have run out, but the call can still be made" {
  var round = sample_round()
  for _ in 0..6 { round.ask(where_is(:ada, :ben)) }
  expect round.known.turns.size == 5 and not round.known.can_ask() and not round.known.is_over()
  round.call(truth)
  expect round.is_won()
}

test "there's one peek, which costs two steps and tells only the player" {
  var round = sample_round()
  expect not round.known.can_peek(:kennel) and not round.known.can_peek(:hedge)
  round.peek(:oak)
  round.peek(:shed)
  expect round.known.turns.map(turn => turn.event) == [:peeked(Peek { place: :oak, found: :cleo })]
  expect round.known.steps_left() == 3
    and round.known.open().size == 2
    and round.known.talk.ways.size == 120
}

test "a peek needs both of its steps" {
  var round = sample_round()
  for _ in 0..3 { round.ask(where_is(:ada, :ben)) }
  expect round.known.can_peek(:oak)
  round.ask(where_is(:ada, :ben))
  expect not round.known.can_peek(:oak)
}

test "the deal is revealed by the call, right or wrong, and not by settling the round" {
  var round = solved()
  expect round.revealed() is none
  round.call(each(truth, Way { ..truth, ada: :shed, elsie: :tent }))
  expect round.revealed()?.truth == truth
}

test "each turn is kept, with the ways that it left" {
  var round = sample_round()
  round.ask(where_is(:ben, :ada))
  round.peek(:oak)
  round.ask(where_is(:ben, :cleo))
  expect round.known.turns.map(turn => turn.event) == [
    :heard(Exchange { question: where_is(:ben, :ada), knew: false }),
    :peeked(Peek { place: :oak, found: :cleo }),
    :heard(Exchange { question: where_is(:ben, :cleo), knew: true }),
  ]
  expect [0, 1, 2, 3].map(turns => round.known.open_after(turns).size) == [6, 4, 2, 2]
}

test "a wrong call ends the round for good" {
  var round = solved()
  round.call(Way { ..truth, ada: :shed, elsie: :tent })
  round.call(truth)
  expect round.known.is_over() and not round.is_won() and not round.known.can_ask()
  expect round.stars(false).is_empty()
}

fn stars_of(take round: Round, was_helped: Bool) -> List<Star> {
  round.call(truth)
  round.stars(was_helped)
}

test "the stars are for finding everyone, for par, and for doing without help" {
  expect stars_of(solved(), false) == [:found, :sharp, :unaided]
  expect stars_of(solved(), true) == [:found, :sharp]
  expect stars_of(sample_round(), false) == [:found]

  var slow = solved()
  slow.ask(where_is(:ada, :ben))
  expect stars_of(slow, false) == [:found, :unaided]

  var peeking = solved()
  peeking.peek(:oak)
  expect stars_of(peeking, false) == [:found, :unaided]
}

test "a whisper tells the player what the answer would aloud, and the children nothing" {
  var round = sample_round(), aloud = sample_round()
  round.whisper(where_is(:ben, :ada))
  aloud.ask(where_is(:ben, :ada))
  expect round.known.open() == aloud.known.open() and round.known.talk == sample_round().known.talk

  round.ask(where_is(:ada, :ben))
  aloud.ask(where_is(:ada, :ben))
  expect round.known.talk.said.map(it => it.knew) == [false] and round.known.open().size == 4
  expect aloud.known.talk.said.map(it => it.knew) == [false, true] and aloud.known.open().size == 2
}

test "a whispered no stays true once the child has learned better, and counts against par" {
  var round = sample_round()
  round.whisper(where_is(:ada, :ben))
  for exchange in round.deal.solution.list() { round.ask(exchange.question) }
  expect round.known.turns.map(turn => turn.event.exchange()?.knew) == [false, false, true, false]
  expect round.known.turns.map(turn => turn.open.size) == [6, 4, 2, 1]
  expect stars_of(round, false) == [:found, :unaided]
}

type Step = ask(Question) | whisper(Question) | peek(Place) | call(Way)

// The proofs share `child_at` and `place_of` with the code, so this has its own list of the hiders.
test "any run of moves keeps to the steps, and peeks find the right child" (steps: List<Step>) {
  hiders = [(Place.tent, Child.ada), (Place.oak, Child.cleo), (Place.shed, Child.elsie)]
  var round = sample_round(), left = 5, turns = 0, has_peeked = false, has_called = false
  var has_whispered = false
  for step in steps {
    match step {
      :ask(question) => {
        round.ask(question)
        if not has_called and left >= 1 { (left, turns) = (left - 1, turns + 1) }
      }
      :whisper(question) => {
        round.whisper(question)
        if not has_called and not has_whispered and left >= 1 {
          (left, turns, has_whispered) = (left - 1, turns + 1, true)
        }
      }
      :peek(place) => {
        round.peek(place)
        if not has_called
            and not has_peeked
            and left >= 2
            and hiders.first_where(it => it.0 == place) is some((_, child)) {
          (left, turns, has_peeked) = (left - 2, turns + 1, true)
          expect round.known.turns.last()?.event == Event.peeked(Peek { place, found: child })
        }
      }
      :call(guess) => {
        round.call(guess)
        if not has_called { expect round.is_won() == (guess == truth) }
        has_called = true
      }
    }

    expect round.known.steps_left() == left and round.known.turns.size == turns
    expect round.known.open().has(truth) and (round.revealed() is not none) == has_called
  }
}

// The model keeps two lists of ways: the children's, which only an answer aloud narrows, and the
// player's.
fn expect_to_match_model(take round: Round, steps: [Step]) {
  (yard, real) = (copy round.deal.yard, round.deal.truth)
  var shared = all_ways(yard)
  var open = shared.filter(way => {
    round.deal.glimpsed.all(place => way.child_at(place) == real.child_at(place))
  })

  for step in steps {
    turns = round.known.turns.size
    match step {
      :ask(question) => round.ask(question)
      :whisper(question) => round.whisper(question)
      :peek(place) => round.peek(place)
      :call(_) => continue
    }

    if round.known.turns.size == turns { continue }
    if step is :peek(place) {
      open.retain(way => way.child_at(place) == real.child_at(place))
    }

    if step is :ask(question) | :whisper(question) {
      knew = model_knows(yard, shared, real, question)
      expect round.known.turns[turns].event.exchange() == Exchange { question, knew }
      open.retain(way => model_knows(yard, shared, way, question) == knew)
      if step is :ask(_) {
        shared = shared.filter(way => model_knows(yard, shared, way, question) == knew)
      }
    }

    expect round.known.open() == open and round.known.talk.ways == shared
    expect bulbs(round.known, true) == Child.all.filter(asked => {
      open.all(way => model_knows(yard, shared, way, Question { asked, topic: :everyone }))
    })
  }
}

test "any run of moves agrees with a slow model" (steps: List<Step>) {
  expect_to_match_model(sample_round(), steps)
}

test "so do three whispers, each at a different point in the talk" {
  round = round_of(:night, 1)
  expect_to_match_model(round, [
    :whisper(where_is(:dev, :ada)),
    :ask(where_is(:cleo, :ben)),
    :whisper(where_is(:elsie, :ben)),
    :ask(where_is(:ben, :dev)),
    :peek(:kennel),
    :whisper(where_is(:ada, :cleo)),
    :ask(where_is(:elsie, :ben)),
  ])
}
