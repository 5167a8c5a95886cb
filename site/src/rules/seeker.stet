// What the player knows, and the best question to ask next.
import ./logic { is_open, settles }
import ./question { Question, is_offered, outlook, topics_for }
import ./talk { Talk }
import ./way { Way, has_no_repeats, one_way_left }
import ./yard { Child, Place }

// The ways that the seeker can't rule out. The children don't know what the seeker has seen, so
// they have more ways in mind than these.
pub fn open_ways(talk: Talk, looked: [Place], truth: Way) -> List<Way> {
  claim every way: Way {
    result.has(way) == is_open(talk.yard, talk.said, looked, truth, way)
  }

  claim if has_no_repeats(talk.yard.places) { has_no_repeats(result) }
  claim if has_no_repeats(talk.yard.places) {
    (result == [truth]) == settles(talk.yard, talk.said, looked, truth)
  }

  open = talk.ways.filter(way => looked.all(place => way.child_at(place) == truth.child_at(place)))
  proof if has_no_repeats(open) and open.has(truth) { one_way_left(open, truth) }
  open
}

// A question, and how many of the seeker's ways its worse answer would leave.
data Split { question: Question, worst: Int }

// The question that comes closest to halving the open ways. It isn't given the truth, so it's one
// that a player could have chosen. It's none if the seeker can foresee every answer.
//
// The dealer plays by this too, so any change in its choice, even between equals, changes what old
// links deal, and links.tests fails. To change only the hint, do that in advice.stet.
pub fn best_question(talk: Talk, open: [Way]) -> Question? {
  claim if result is some(question) { is_offered(talk.yard, question) }

  useful = Child.all.flat_map(child => splits(talk, open, child)).filter(it => it.worst < open.size)
  best = try useful.min_by(split => rank(talk, split))
  best.question
}

// Among equal splits, it's better to ask about a child, and to ask someone who has said less.
fn rank(talk: Talk, split: Split) -> (Int, Bool, Int) {
  times_asked = talk.said.count(exchange => exchange.question.asked == split.question.asked)
  (split.worst, split.question.topic is not :where_is(_), times_asked)
}

// Ways that look alike to a child get the same answer, so each group is only answered once.
fn splits(talk: Talk, open: [Way], asked: Child) -> List<Split> {
  claim every split in result { is_offered(talk.yard, split.question) }

  imagined = talk.ways.group_by(way => outlook(talk.yard, asked, way))
  groups = open.group_by(way => outlook(talk.yard, asked, way))
  topics_for(asked, talk.yard).map(topic => {
    var yeses = 0
    for seen, ways in groups {
      if topic.is_settled_by(imagined[seen], ways[0]) { yeses += ways.size }
    }

    Split { question: Question { asked, topic }, worst: max(yeses, open.size - yeses) }
  })
}
