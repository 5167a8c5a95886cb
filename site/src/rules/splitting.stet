// How evenly a question splits some ways, and which splits them best. The dealer passes in the ways
// that it has left, and the advice passes in the player's.
import ./logic { answers_use_only_eyes_and_ears, knows, outlook_is_sight }
import ./question { Outlook, Question, Topic, is_offered, outlook, topics_for }
import ./talk { Talk }
import ./way { Way }
import ./yard { Child, Yard }

// How many of the open ways a question's worse answer would leave.
pub spec fn worst_left(talk: Talk, open: [Way], question: Question) -> Int {
  yeses = open.sum(way => Int(knows(talk.yard, talk.said, way, question)))
  max(yeses, open.size - yeses)
}

// No one question on the radio could rule out any of these ways.
pub spec fn is_foreseeable(talk: Talk, ways: [Way]) -> Bool {
  every question: Question {
    if is_offered(talk.yard, question) { worst_left(talk, ways, question) >= ways.size }
  }
}

pub proof fn foreseeable_answers_agree(
  talk: Talk,
  ways: [Way],
  question: Question,
  one: Way,
  other: Way,
) {
  require is_foreseeable(talk, ways) and is_offered(talk.yard, question)
  require ways.has(one) and ways.has(other)
  claim knows(talk.yard, talk.said, one, question) == knows(talk.yard, talk.said, other, question)
}

// A question that splits the ways tells at least one of them from the truth.
pub proof fn splitting_is_telling_apart(talk: Talk, ways: [Way], question: Question, truth: Way) {
  require ways.has(truth)
  claim (worst_left(talk, ways, question) < ways.size) == any way in ways {
    knows(talk.yard, talk.said, way, question) != knows(talk.yard, talk.said, truth, question)
  }
}

// A question, and how many of the open ways its worse answer would leave.
pub data Split { question: Question, worst: Int }

spec fn is_measured(split: Split, talk: Talk, open: [Way]) -> Bool {
  is_offered(talk.yard, split.question) and split.worst == worst_left(talk, open, split.question)
}

// The question that comes closest to halving the open ways. It isn't given the truth, so it's one
// that a player could have chosen. It's none if every answer can be foreseen.
//
// The dealer plays by this too, so any change in its choice, even between equals, changes what old
// links deal, and links.tests fails. To change only the hint, do that in advice.stet.
pub fn best_question(talk: Talk, open: [Way]) -> Question? {
  proved require every way in open { talk.ways.has(way) }
  claim if result is some(question) { is_offered(talk.yard, question) }
  claim if result is some(question) { worst_left(talk, open, question) < open.size }
  claim every other: Question {
    if is_offered(talk.yard, other) {
      worst_left(talk, open, other)
        >= if result is some(question) { worst_left(talk, open, question) } else { open.size }
    }
  }

  best_split(talk, open)?.question
}

// The same question, with how many ways it may leave.
pub fn best_split(talk: Talk, open: [Way]) -> Split? {
  proved require every way in open { talk.ways.has(way) }
  claim if result is some(split) { is_measured(split, talk, open) and split.worst < open.size }
  claim every other: Question {
    if is_offered(talk.yard, other) {
      worst_left(talk, open, other) >= (result?.worst else open.size)
    }
  }

  var all = List<Split>()
  for at, child in Child.all {
    invariant every split in all { is_measured(split, talk, open) }
    invariant every other: Question {
      if is_offered(talk.yard, other) and Child.all[..at].has(other.asked) {
        any split in all { split.question == other }
      }
    }

    all.append(splits(talk, open, child))
  }

  useful = all.filter(it => it.worst < open.size)
  useful.min_by(split => rank(talk, split))
}

// Among equal splits, it's better to ask about a child, and to ask someone who has said less.
fn rank(talk: Talk, split: Split) -> (Int, Bool, Int) {
  times_asked = talk.said.count(exchange => exchange.question.asked == split.question.asked)
  (split.worst, split.question.topic is not :where_is(_), times_asked)
}

// Ways that look alike to a child get the same answer, so each group is only answered once.
fn splits(talk: Talk, open: [Way], asked: Child) -> List<Split> {
  proved require every way in open { talk.ways.has(way) }
  claim every split in result { is_measured(split, talk, open) }

  claim every topic: Topic {
    question = Question { asked, topic }
    if is_offered(talk.yard, question) {
      any split in result { split.question == question }
    }
  }

  imagined = talk.ways.group_by(way => outlook(talk.yard, asked, way))
  groups = open.group_by(way => outlook(talk.yard, asked, way))
  topics = topics_for(asked, talk.yard)
  var found = List<Split>()
  for topic in topics {
    question = Question { asked, topic }
    yeses = count_yeses(talk, open, question, imagined, groups)
    found.push(Split { question, worst: max(yeses, open.size - yeses) })
  }

  found
}

// Whether `groups` has these ways, sorted by what the child would see in each.
spec fn is_grouping(
  groups: Map<Outlook, List<Way>>,
  ways: [Way],
  yard: Yard,
  child: Child,
) -> Bool {
  (every way in ways { groups.has(outlook(yard, child, way)) }) and every seen, group in groups {
    group.size > 0 and identical(group, ways.filter(way => outlook(yard, child, way) == seen))
  }
}

fn count_yeses(
  talk: Talk,
  open: [Way],
  question: Question,
  imagined: Map<Outlook, List<Way>>,
  groups: Map<Outlook, List<Way>>,
) -> Int {
  proved require every way in open { talk.ways.has(way) }
  proved require is_grouping(imagined, talk.ways, talk.yard, question.asked)
  proved require is_grouping(groups, open, talk.yard, question.asked)
  claim result == open.sum(way => Int(knows(talk.yard, talk.said, way, question)))

  var yeses = 0
  for seen, ways in groups {
    invariant yeses + _rest.entry_list()
        .sum(entry => entry.value.sum(way => Int(knows(talk.yard, talk.said, way, question))))
      == groups.entry_list()
        .sum(entry => entry.value.sum(way => Int(knows(talk.yard, talk.said, way, question))))

    spec knew = talk.answer(question, ways[0])
    prove imagined[seen] == talk.ways_for(question.asked, ways[0])
    prove question.topic.is_settled_by(imagined[seen], ways[0]) == knew
    prove every way in ways { knows(talk.yard, talk.said, way, question) == knew } by {
      outlook_is_sight(talk.yard, question.asked, ways[0], way)
      answers_use_only_eyes_and_ears(talk.yard, talk.said, ways[0], way, question)
    }

    proof sum_bounds(
      ways,
      way => Int(knows(talk.yard, talk.said, way, question)),
      Int(knew),
      Int(knew),
    )
    if question.topic.is_settled_by(imagined[seen], ways[0]) { yeses += ways.size }
  }

  proof sum_by_groups(
    open,
    way => outlook(talk.yard, question.asked, way),
    groups,
    way => Int(knows(talk.yard, talk.said, way, question)),
  )
  yeses
}
