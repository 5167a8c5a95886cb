// Looking back on a round: what each child knew at each moment, and why they answered as they did.
import ./known { Known }
import ./question { Question }
import ./talk { Talk }
import ./way { Way }
import ./yard { Child, Yard }

// The talk as it stood at the start, and after each turn.
pub fn moments(known: Known) -> List<Talk> {
  var talk = Talk(known.talk.yard)
  var talks: List<Talk> = [talk]
  for turn in known.turns {
    if turn.event is :heard(exchange) { talk.hear(exchange) }
    talks.push(talk)
  }

  talks
}

// `unsure` has the ways that the child still had in mind.
pub type Reason = in_sight | by_elimination | overheard(turn: Int) | unsure(List<Way>)

// Why a question got its answer. `so_far` has the moments up to when it was asked.
pub fn reason(so_far: [Talk], question: Question, truth: Way) -> Reason {
  now = so_far[so_far.size - 1]
  first_known = so_far.find_where(talk => talk.answer(question, truth))
    else return :unsure(now.ways_for(question.asked, truth))
  if first_known > 0 { return :overheard(first_known - 1) }
  if is_in_sight(now.yard, question, truth) { :in_sight } else { :by_elimination }
}

fn is_in_sight(yard: Yard, question: Question, truth: Way) -> Bool {
  here = truth.place_of(question.asked)
  match question.topic {
    :where_is(child) => yard.sees(here, truth.place_of(child))
    :who_is_at(place) => yard.sees(here, place)
    :everyone => Child.all.all(child => yard.sees(here, truth.place_of(child)))
  }
}
