// What the player can ask, and what it takes for a child to know the answer.
import ./way { Way }
import ./yard { Child, Place, Yard }

// "Do you know where Ben is?", "… who is in the shed?" and "… where everyone is?" A child who
// knows that the shed is empty knows who is in it.
pub type Topic = where_is(Child) | who_is_at(Place) | everyone

pub data Question { asked: Child, topic: Topic }

// A question, and whether the answer was yes.
pub data Exchange { question: Question, knew: Bool }

// Whether two ways say the same thing about a topic.
pub fn Topic.is_same_in(self, one: Way, other: Way) -> Bool {
  match self {
    :where_is(child) => one.place_of(child) == other.place_of(child)
    :who_is_at(place) => one.child_at(place) == other.child_at(place)
    :everyone => one == other
  }
}

// Whether someone who has only these ways in mind knows what `truth` says about a topic.
pub fn Topic.is_settled_by(self, ways: [Way], truth: Way) -> Bool {
  ways.all(way => @is_same_in(truth, way))
}

// The radio has a key for each of the other children, each place in this yard, and everyone.
pub spec fn is_offered(yard: Yard, question: Question) -> Bool {
  match question.topic {
    :where_is(child) => child != question.asked
    :who_is_at(place) => yard.places.has(place)
    :everyone => true
  }
}

// Everything that a child can be asked about. Nobody is asked where they are themselves.
pub fn topics_for(asked: Child, yard: Yard) -> List<Topic> {
  claim every topic: Topic {
    result.has(topic) == is_offered(yard, Question { asked, topic })
  }

  others = Child.all.filter(child => child != asked)
  others.map(child => Topic.where_is(child))
    + yard.places.map(place => Topic.who_is_at(place))
    + [Topic.everyone]
}

pub fn questions_for(yard: Yard) -> List<Question> {
  claim every question: Question { result.has(question) == is_offered(yard, question) }

  var questions = List<Question>()
  for at, asked in Child.all {
    invariant every question: Question {
      questions.has(question)
        == (is_offered(yard, question) and Child.all[..at].has(question.asked))
    }

    questions.append(topics_for(asked, yard).map(topic => Question { asked, topic }))
  }

  questions
}

// All that a child's eyes tell them: where they are, and where each child in sight is.
pub data Outlook { from: Place, ada: Place?, ben: Place?, cleo: Place?, dev: Place?, elsie: Place? }

pub fn outlook(yard: Yard, child: Child, way: Way) -> Outlook {
  from = way.place_of(child)
  Outlook {
    from,
    ada: if_seen(yard, from, way.ada),
    ben: if_seen(yard, from, way.ben),
    cleo: if_seen(yard, from, way.cleo),
    dev: if_seen(yard, from, way.dev),
    elsie: if_seen(yard, from, way.elsie),
  }
}

fn if_seen(yard: Yard, from: Place, place: Place) -> Place? {
  if yard.sees(from, place) { place } else { none }
}
