import ./advice { hint }
import ./deal { Level, Seed }
import ./round { Round }
import ./samples { round_of, where_is, who_is_at }

// This model asks every pair of questions in every open way, and counts the yeses. It gives each
// first question with the fewest ways that some second one would be sure to leave.
fn model_ways_out(talk: Talk, open: [Way]) -> List<(Question, Int)> {
  questions = questions_for(talk.yard)
  questions.filter_map(first => {
    var yeses = List.filled(questions.size, 0)
    for way in open {
      var next = copy talk
      next.ask(first, way)
      for at, second in questions { yeses[at] += Int(next.answer(second, way)) }
    }

    worst = try yeses.map(count => max(count, open.size - count)).min()
    if worst < open.size { (first, worst) } else { none }
  })
}

fn played(level: Level, seed: Seed, questions: [Question]) -> Round {
  var round = round_of(level, seed)
  for question in questions { round.ask(question) }
  round
}

test "the hint in a lull starts one of the ways out that a slow model finds, if there are any" {
  (round, count) = each(
    (played(:noon, 75, [where_is(:elsie, :dev)]), 10),
    (played(:noon, 22, [where_is(:elsie, :dev), who_is_at(:cleo, :kennel)]), 0),
    (played(:teatime, 110, [who_is_at(:cleo, :barrel), who_is_at(:elsie, :tent)]), 0),
  )
  ways_out = model_ways_out(round.known.talk, round.known.open())
  expect ways_out.size == count
  match hint(round.known) {
    some(first) => expect ways_out.has((first, 1))
    none => expect ways_out.is_empty()
  }
}

// Ways out seldom differ like this. A search of some 30,000 random games found only this one.
test "of several ways out, the hint takes the one that splits the ways most evenly" {
  round = played(:dusk, 1045, [
    who_is_at(:ben, :oak),
    who_is_at(:cleo, :kennel),
    who_is_at(:ben, :laundry),
    where_is(:ben, :dev),
    who_is_at(:cleo, :tent),
    Question { asked: :dev, topic: :everyone },
    who_is_at(:ben, :shed),
    where_is(:ben, :elsie),
  ])
  ways_out = model_ways_out(round.known.talk, round.known.open())
  expect round.known.open().size == 4 and ways_out.map(it => it.1) == [3, 3, 3, 3, 2]
  expect hint(round.known) == ways_out[4].0
}
