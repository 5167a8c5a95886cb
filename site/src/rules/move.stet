// What the player can do on a turn. Saves hold these, so the cases keep their names.
import ./question { Question }
import ./yard { Place }

pub type Move = ask(Question) | peek(Place) | whisper(Question)

// The question, whether it's aloud or whispered.
pub fn Move.question(self) -> Question? {
  match self {
    :ask(question) | :whisper(question) => question
    :peek(_) => none
  }
}
