// The question that the player is putting together.
import ./game
import ./rules/question { Question, Topic }
import ./rules/yard { Child }

pub var asked: Child? = none
pub var topic: Topic? = none
pub var is_whisper = false

pub live is_blank = @asked is none and @topic is none

pub live ready: Question? = if @asked is some(asked) and @topic is some(topic) {
  Question { asked, topic }
} else {
  none
}

pub fn choose_child(child: Child) {
  @asked = child

  // Children aren't asked where they are themselves.
  if @topic == Topic.where_is(child) { @topic = none }
}

pub fn choose_topic(chosen: Topic) {
  if game.known.can_ask() { @topic = chosen }
}

pub fn set_whisper(is_on: Bool) { @is_whisper = is_on and game.known.can_whisper() }

// A hint only fills in the question, and the player can still choose another. It's to be asked
// aloud, since a way out begins by teaching the children something.
pub fn fill_from_hint() {
  question = game.take_hint() else return
  @asked = question.asked
  @topic = question.topic
  @is_whisper = false
}

// game.stet calls this whenever the round moves on.
pub fn clear() {
  @asked = none
  @topic = none
  @is_whisper = false
}

pub fn send() {
  question = @ready else return
  game.make(if @is_whisper { :whisper(question) } else { :ask(question) })
}
