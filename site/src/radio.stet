// The toy radio, on which the player puts a question together and hears the answer.
import icons { Icon }
import widgets/menus
import ./draft
import ./game
import ./picture/faces { Portrait }
import ./rules/advice
import ./rules/known { peek_steps }
import ./rules/question { Topic }
import ./rules/yard { Child, Place }
import ./sound
import ./transcript { WhisperMark }
import ./words

pub view Radio() {
  <section class="radio" aria-label="Radio">
    <Screen/>
    <fieldset class="keys" id="children" tabindex="-1" disabled={not game.known.can_ask()}>
      <legend>"Call"</legend>
      for child in Child.all { <ChildKey child={child}/> }
    </fieldset>
    <fieldset class="keys" disabled={not game.known.can_ask()}>
      <legend>"and ask about"</legend>
      for child in Child.all {
        <TopicKey topic={:where_is(child)} disabled={draft.asked == child}>
          <Portrait child={child}/>
          {child.label}
        </TopicKey>
      }
      <div class="places">
        for place in game.yard.places {
          <TopicKey topic={:who_is_at(place)}>{place.label}</TopicKey>
        }
        <TopicKey topic={:everyone}>"Everyone"</TopicKey>
      </div>
    </fieldset>
    <WhisperSwitch/>
    <div class="controls">
      <button
        class="plain ask"
        class.hushed={draft.is_whisper}
        disabled={draft.ready is none}
        on.click={send()}
      >
        <Icon name={if draft.is_whisper { icons.ear } else { icons.radio }}/>
        "Ask"
      </button>
      <button
        class="plain minor"
        disabled={game.hint is none}
        data-tip="Picks a good question, and costs the third star."
        on.click={draft.fill_from_hint()}
      >
        <Icon name={icons.lightbulb}/> "Hint"
      </button>
      <PeekMenu/>
    </div>
  </section>
}

live bulbs = advice.bulbs(game.known, game.has_helper)

view ChildKey(child: Child) {
  live has_bulb = @bulbs.has(child)
  live description = if @has_bulb { some("Knows where everyone is") } else { none }

  <button
    class="plain key"
    aria-label="Call {child.label}"
    aria-description={@description}
    aria-pressed={draft.asked == child}
    data-tip={@description}
    on.click={draft.choose_child(child)}
  >
    <Portrait child={child}/>
    {child.label}
    if @has_bulb {
      // The icon is square, so this crops it to the bulb.
      <Icon class="bulb" name={icons.lightbulb} viewBox="2.5 -2.25 19 28.5"/>
    }
  </button>
}

view TopicKey(topic: Topic, children: view(), ...button) {
  <button
    class="plain key"
    aria-label="Ask {words.about(topic)}"
    aria-pressed={draft.topic == topic}
    on.click={draft.choose_topic(topic)}
    ...
  >
    children()
  </button>
}

view WhisperSwitch() {
  <div class="whisper light">
    <label>
      // Without `autocomplete`, a browser may turn the switch back on after a reload or Back.
      <input
        type="checkbox"
        role="switch"
        autocomplete="off"
        aria-describedby="whispers-left"
        checked={draft.is_whisper}
        disabled={not game.known.can_whisper()}
        on.change={draft.set_whisper(checked)}
      />
      "Whisper"
    </label>
    <span id="whispers-left">
      "{game.known.whispers_left().with_noun("whisper", "whispers")} left"
    </span>
  </div>
}

// The button is disabled once it's pressed, so the focus goes back to the top of the keys.
fn send() {
  draft.send()
  if game.known.turns.last()?.event.exchange() is some(exchange) { sound.hum(exchange) }
  Window.focus("children")
}

fn send_peek(place: Place) {
  game.make(:peek(place))
  Window.focus("children")
}

view PeekMenu() {
  live places = game.yard.places.filter(place => game.known.can_peek(place))

  <menus.Menu class="plain minor" disabled={@places.is_empty()}>
    view label() { <Icon name={icons.eye}/> "Peek" }
    <p class="price">"Once a round, for {peek_steps} steps"</p>
    for place in @places {
      <menus.MenuItem on.click={send_peek(place)}>"Look {words.at(place)}"</menus.MenuItem>
    }
  </menus.Menu>
}

// The helper warns of a question that would tell the player nothing.
live foreseen = if game.has_helper and draft.ready is some(question) {
  advice.foreseen_answer(game.known, question)
} else {
  none
}

// The screen shows the question that's being put together, or else what happened last.
view Screen() {
  live shows_whisper = draft.is_blank and game.known.turns.last()?.event is some(:whispered(_))

  <div class="screen" class.hushed={draft.is_whisper or @shows_whisper} role="status">
    if draft.is_whisper { <p class="small">"This question will be whispered."</p> }
    if not draft.is_blank {
      about = draft.topic.map(words.about) else "…"
      <p class="line">"{draft.asked?.label else "…"}, do you know {about}?"</p>
      if @foreseen is some(knew) {
        <p class="small">"You can already tell that it’s a {if knew { "yes" } else { "no" }}."</p>
      }
    } else if not draft.is_whisper and game.known.turns.last() is some(turn) {
      match turn.event {
        :heard(exchange) | :whispered(exchange) => {
          <p class="small">
            {words.asking(exchange.question)}
            if @shows_whisper { <WhisperMark/> }
          </p>
          <p class="line reply" key={game.known.turns.size}>
            <Portrait child={exchange.question.asked}/>
            {words.reply_on(game.known, game.known.turns.size - 1, exchange)}
          </p>
        }
        :peeked(peek) => {
          <p class="small">"You run and look."</p>
          <p class="line reply">{words.found_by(peek)}</p>
        }
      }
    } else {
      <p class="line">"Pick a child to call, and something to ask about."</p>
    }
  </div>
}
