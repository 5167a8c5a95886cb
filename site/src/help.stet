// How to play. It opens by itself on a first visit.
import icons { Icon }
import widgets/dialog
import ./picture/faces { Face }
import ./picture/places { PlacePicture }
import ./profile
import ./rules/known { peek_steps }

pub view HelpButton() {
  var is_open = not profile.knows_rules

  fn close() {
    @is_open = false
    profile.note_rules_read()
  }

  <button
    class="ghost icon"
    aria-label="How to play"
    data-tip="How to play"
    on.click={@is_open = true}
  >
    <Icon name={icons.circle_question_mark}/>
  </button>
  if @is_open {
    <dialog.Dialog class="help light" aria-label="How to play" on.close={close()}>
      <h2 tabindex="-1" autofocus>"Even a no tells you something"</h2>
      <Example/>
      <ul>
        <li>
          <b>"Five children are hiding,"</b>
          " never two in one place. An arrow points at what a place can see."
        </li>
        <li>
          <b>"Ask one what they know."</b>
          " They never lie and they reason perfectly, from the map, what they see and every answer given aloud."
        </li>
        <li>
          <b>"Whisper"</b>
          " a question, and only you hear the answer. That keeps the children guessing, so their later answers can still tell you something. It counts as a question, and the radio shows how many whispers you have left."
        </li>
        <li>
          <b>"Pip creeps toward the can,"</b>
          " one step for each question. Once a round you can peek in a place, for {peek_steps} steps."
        </li>
        <li>
          <b>"Your notebook"</b>
          " has a square for each child in each place. Its helper crosses out what the answers rule out, and draws bigger dots for what’s likelier. Turn it off for the real riddle."
        </li>
        <li>
          <b>"A light bulb"</b>
          " on a Call key means that the child knows where everyone is, and will say yes to anything. The helper lights it once that follows from what you’ve seen and heard, so a child with no bulb may know too."
        </li>
        <li>
          <b>"Call them out"</b>
          " when you have a place for everyone. If you’re wrong, Pip kicks the can."
        </li>
        <li>
          <b>"Three stars:"</b>
          " one for finding all five, one for being certain within par with no peek, and one for being certain with no helper or hints. For that one, turn the helper off before you put your first question together."
        </li>
      </ul>
      <p>
        "Every round can be settled by questions alone, and par is how many it took the computer. But choose with care: once the children know everything, all that they’ll say is yes."
      </p>
      <div class="ready">
        <button class="primary" on.click={close()}>"Ready or not!"</button>
      </div>
    </dialog.Dialog>
  }
}

view Example() {
  <figure>
    <svg
      class="level-noon"
      viewBox="0 0 520 190"
      role="img"
      aria-label="Ada is in the shed, which sees the tent."
    >
      <rect width="520" height="190" rx="16" fill="var(--lawn-edge)"/>
      <g transform="translate(90 142)">
        <PlacePicture place={:shed}/><g transform="translate(0 -12)"><Face child={:ada}/></g>
      </g>
      <g transform="translate(290 142)"><PlacePicture place={:tent}/></g>
      <g transform="translate(440 142)"><PlacePicture place={:hedge}/></g>
      <path
        d="M154 130H218"
        stroke="#fffbe8"
        stroke-width="5"
        stroke-linecap="round"
        stroke-dasharray="1 10"
      />
      <path d="M232 130L212 120L216 130L212 140Z" fill="#fffbe8"/>
      <path
        d="M34 14H276q12 0 12 12V48q0 12-12 12H150L128 84L130 60H34q-12 0-12-12V26q0-12 12-12Z"
        fill="#fff"
      />
      <text x="155" y="43">"I don’t know where Ben is."</text>
    </svg>
    <figcaption>
      "Ada can see the tent. So Ben isn’t in it, and anyone who knows where Ada is has just learned that too."
    </figcaption>
  </figure>
}
