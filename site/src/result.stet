// How the round ended.
import icons { Icon }
import ./game
import ./levels
import ./rules/deal { Deal, Level }
import ./rules/round { Star }
import ./rules/way { Way }
import ./words

pub view Result(called: Way, dealt: Deal) {
  <section class="paper light result" id="result" tabindex="-1" aria-label="Result">
    if game.is_won {
      <h2>"Found them all!"</h2>
      <p>{words.victory(game.known)}</p>
      <ul class="stars">
        for star in Star.all {
          is_earned = game.stars.has(star)
          <li class.earned={is_earned}>
            <Icon name={icons.star}/>
            <span class="sr-only">
              if is_earned { "Earned: " } else { "Missed: " }
            </span>
            {star.label}
          </li>
        }
      </ul>
    } else {
      <h2>"Clang! Pip kicked the can."</h2>
      <ul class="mistakes">
        for mistake in words.mistakes(called, dealt.truth) { <li>{mistake}</li> }
      </ul>
    }
    <details class="solution">
      <summary>"The questions that set par"</summary>
      <ol>
        for index, exchange in dealt.solution key index {
          <li>
            "{words.asking(exchange.question)} "
            <b>
              if exchange.knew { "Yes." } else { "No." }
            </b>
          </li>
        }
      </ol>
    </details>
    <div class="row">
      if game.is_won and Level.all.get(Int(game.level) + 1) is some(next) {
        <button class="primary" on.click={levels.new_round(next)}>"On to {next.label}"</button>
      }
      <button on.click={levels.new_round(game.level)}>"Another round"</button>
    </div>
  </section>
}
