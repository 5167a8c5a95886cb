// Everything that's been said or seen so far, with the newest first.
import icons { Icon }
import ./game
import ./look_back
import ./picture/faces { Portrait }
import ./rules/known { Turn }
import ./words

pub view Transcript() {
  <ol class="transcript" aria-label="What’s happened so far" reversed>
    for index, turn in reverse game.known.turns key index { <Entry index={index} turn={turn}/> }
    <li class="opening">
      <span class="eye"><Icon name={icons.eye}/></span>
      <p>{words.opening(game.known.glimpses)}</p>
    </li>
  </ol>
}

view Entry(index: Int, turn: Turn) {
  live before = game.known.open_after(index).size
  live is_whispered = turn.event is :whispered(_)

  <li class="turn" class.hushed={@is_whispered}>
    match turn.event {
      :heard(exchange) | :whispered(exchange) => {
        <Portrait child={exchange.question.asked}/>
        <p class="question">
          "{index + 1}. {words.asking(exchange.question)}"
          if @is_whispered { <WhisperMark/> }
        </p>
        <p class="answer" class.yes={exchange.knew}>
          {words.reply_on(game.known, index, exchange)}
        </p>
      }
      :peeked(peek) => {
        <span class="eye"><Icon name={icons.eye}/></span>
        <p class="question">"{index + 1}. You peeked."</p>
        <p class="answer sight">{words.found_by(peek)}</p>
      }
    }
    <p class="narrowed">
      if turn.open.size == @before {
        "nothing new"
      } else {
        "{@before} → {words.ways(turn.open.size)}"
      }
    </p>
    if turn.event.exchange() is some(exchange)
        and look_back.explanation(index, exchange.question) is some(why) {
      <p class="why">{why}</p>
    }
  </li>
}

// This follows a question that was whispered, here and on the radio's screen.
pub view WhisperMark() {
  " " <span class="whispered"><Icon name={icons.ear}/>"whispered"</span>
}
