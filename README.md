# I Don’t Know Either

Five children are hiding in a yard, and a map shows which hiding places can see which. You ask them
things like “Ada, do you know where Ben is?” over toy radios. They reason perfectly and hear
every answer that’s given aloud, so even a no teaches the others something, unless you whisper. Place
all five before Pip, who takes a step for each question, kicks the can.

It’s a web page of HTML and SVG, written in Stet. Stet’s pages are experimental, and this one has
only been tried in Chromium.

    stet run --watch    # serves it at http://127.0.0.1:8080, and needs Node 22.15 or later
    stet test           # runs the tests, and with --scripts those in test/ too
    stet prove          # proves the claims
    stet release        # writes the site to site/dist

## How to play

- **Look at the map.** Point at a place, tab to it or tap it to light up its view and read its caption.
  A tap, by a finger or a pen, does nothing else: your question, the Whisper switch and your stars stay
  as they were. A mouse click, Enter or Space also chooses the place as your question’s topic.
- **Ask.** Pick a child on the radio, and ask if they know where another child is, who is in some
  place, or where everyone is. Knowing that a place is empty counts as knowing who is in it.
- **Whisper.** Turn on the radio’s Whisper switch, and your next question gets the yes or no that it
  would get aloud, but only you hear it. No child learns from it, not even the one you asked. It takes
  one step and counts against par like any question, and costs no star. The radio shows how many are left.
- **Take notes.** Click the notebook’s squares to place children or cross them out. Its helper
  crosses out whatever the answers rule out. Point at one of those crosses, tab to it or tap it to
  read why. Turn the helper off to do that yourself, and the page then only counts the ways that are
  left, and gives its advice.
- **Watch for bulbs.** With the helper on, a lit bulb on a Call key means that the child knows where
  everyone is, and will say yes to any question. It lights once that follows from what you’ve seen
  and heard, so a child with no bulb may know too.
- **Peek,** once a round, for two steps. **Hint** fills in the question that splits the ways most
  evenly, or if you can foresee every answer, the first question of a way out.
- **Call them out.** There’s one call, which you can still make after the last step. You get a star
  for being right, one for being certain within par with no peek, and one for being certain with no
  helper or hints. For that one, turn the helper off before you put your first question together.
- **Look back.** Afterward each answer is explained, and you can open any child’s own notebook at
  any moment of the round.

The address always names the round on the screen, so a friend who opens it gets the same one. The link
button copies the whole address, with its scheme and site. If Back or Forward only crosses a link with
a `#`, the round on the screen stays, and the address names it.

A tab keeps each round that it has opened, with its marks and its helper’s switch, so a reload, Back
or the round’s link takes up where you left off. Closing the tab forgets them. Your best stars are kept
in the browser. If Back finds that the round has moved on, a “Call them out now?” or “Give up this
round?” that you left open is gone, with nothing called or given up.

In a high-contrast theme, a star that you haven’t earned is hollow, and the dots keep their sizes. A
pressed key, the current level and Sound while it’s on have the theme’s highlight.

If the address has a round that can’t be opened, the page doesn’t guess what was meant. It deals a new
one, and says so until you dismiss the notice, start another round or reload.

| Level | Places | Children you see hide | Ways to start with | Steps | Whispers |
|-|-|-|-|-|-|
| Noon | 5 | 2 | 6 | 5 | 1 |
| Teatime | 6 | 2 | 24 | 8 | 1 |
| Sunset | 7 | 2 | 60 | 10 | 2 |
| Dusk | 6 | 1 | 120 | 11 | 2 |
| Night | 6 | 0 | 720 | 13 | 3 |

### Why a whisper is worth spending

An answer aloud teaches the children as much as it teaches you, until they know everything and only
say yes. A whisper keeps them guessing, so that their later answers can still tell you something.
Spend it before the dead end: once you’re told that you’re stuck, a whisper won’t help either.

- The switch goes off after each question or peek, and with a new round or a reload. Hint turns it off
  too, since a way out has to begin aloud. It can’t be turned on with no whispers or no steps left.
- A whisper is numbered with the other turns, and marked “whispered”. It tells what the child knew
  when asked, whatever they learn later, and the count of ways and the helper use it like any answer.
- A whispered no is always “I don’t know.” An answer aloud is worded as if the whispers hadn’t happened.
- A round that you come back to has each whisper as a whisper, and none is refunded.
- The dealer never whispers, so every round can be settled aloud within par.

### Why a child who knows may have no bulb

A bulb that lit as soon as the child knew would be a free answer to “Do you know where everyone is?”,
and would give away hiding places. So a child gets one when they know in *every* way that you have
left. In noon-132243, once Elsie is asked where Ada is, Ben and Dev know and have no bulbs, since
noon-44756 looks just the same to you, and there they don’t know.

- A whisper or a peek teaches the children nothing, but can light a bulb by showing you that a child
  already knew.
- The key is described as “Knows where everyone is”, to a screen reader and in its tip. It works as
  before, and Hint may still choose that child.
- A round starts with no bulbs, and a reload brings back those that it had. They change no answer,
  step, count of ways, hint or star.

### Why you get glimpses and a peek

The brief has neither. But a player who knows only what’s been said aloud never knows more than a child
does, and once two ways are left, every question has the same answer in both. Most games played like
that end in a guess. So all but the last level start with something that you saw and the children
don’t know you saw, and the peek is a way out of a dead end. The dealer never uses the peek.

An answer that you can foresee from a glimpse or a whisper may be news to the children, and change what
they say next. So in a *lull*, when no single question would help but they could still learn something, the
page looks one question ahead. A *way out* is a question whose answer you can foresee, after which
some second question could rule out a way, with steps left for both. If there is one, the advice says
so and Hint gives it. If not, Hint is off, and the advice is to peek, or that you may have to guess.

**The page looks no further than two questions.** A longer run seldom helps, but it can, as in
teatime-110, so a lull with no way out isn’t called a dead end.

Every round can be settled, but not by every choice of questions. Par is what the dealer’s own
questions took, which isn’t always the fewest possible.

### Decisions

- Bulbs go by what the player can tell, since the hiding places have to stay secret.
- The glimpses and the peek stay, though the brief has neither.
- Rounds stay with their tab. It’s accepted that a player can learn the answer in a second tab, and
  that par tells a lot to someone who runs the dealer.
- The count of ways and the advice show with the helper off, and cost no star.
- Hint never suggests a whisper, though you can turn the switch on after it. The advice doesn’t say
  when to spend one.

### Limits

- Back doesn’t return to a round that you left by a button, such as New round or “On to Teatime”. The
  tab still has that round, and its link opens it.
- With very large text, the page may scroll sideways.

## The rules that it keeps

These are **proved**, for every yard and every run of moves. A *way* is one way that all five children
could be hiding, and [logic.stet](site/src/rules/logic.stet) defines what it means for a child to know
something. The proofs cover what the game works out. Showing that on the page, acting on your clicks and
saving the round are only tested.

### The children

- **Each hiding place holds at most one child,** in the round, in your placements and on the map.
- **Children answer only from what they see and what’s been said aloud.** Your glimpses and your peek
  teach them nothing.
- **They never lie, and they reason perfectly.** A child says yes exactly when what they see and the
  earlier answers aloud settle the thing that they’re asked about. No answer ever rules out the truth.
- **A whisper changes nothing that any child knows or says.** It gets the yes or no that it would get
  aloud. Take the whispers out of a round, and every other yes or no is the same.

### The round

- **A round is dealt only with questions in hand that settle it.** A player who asks them has the steps
  for them all, and is left with just the truth, within par. Their answers include a no, and a yes that
  the child couldn’t have given at the start.
- **It has its level’s number of places and glimpses,** and the glimpses alone never settle it.
- **The hiding places stay secret until the call.** Two rounds with the same level, yard, glimpses and
  par tell you just the same, for as long as they give you the same answers and the same peek. That
  includes the advice, the hint, the bulbs and the notebook.
- **The round keeps to its steps.** Any question is answered while there’s a step left and you haven’t
  called. Aloud or whispered, it takes one step, and you can whisper until the level’s whispers are spent.
- **There’s at most one peek.** It takes two steps, can be at any place that you didn’t glimpse, and
  finds whoever is really there.
- **There’s one call,** and the round is won exactly when it’s right.
- **The transcript is true and complete.** It has each answer and the peek, in order, and records which
  were whispered. No turn is ever changed or dropped.
- **The stars** are given just as “How to play” says, with a whisper counting against par. For the third
  star, noticing that you used the helper or a hint is only tested.

### The notebook, the bulbs and Hint

- **The ways left are exactly those that fit** the answers, the whispers, the glimpses and the peek, both
  now and after each earlier turn. A whisper is judged by what had been said aloud when it was asked. No
  way is counted twice.
- **The notebook never rules out the truth.** It never crosses out a child’s real place for you, and is
  never certain of a wrong one. While your placements are right, it never says that they don’t fit, or
  that another child’s real place doesn’t. That it does warn when they can’t all be right is only tested.
- **When the helper foresees an answer, it’s right.** That it speaks up whenever it could is only tested.
- **With the helper off,** no answer changes the notebook’s squares or the map’s faces, and no mark
  changes the advice. The count of ways, the advice and whether there’s a hint still follow the answers.
- **A bulb is never wrong, and gives nothing away.** A child who has one would say yes to any question,
  and that yes would rule out no way. A child gets one exactly when the helper is on and they know where
  everyone is in every way that’s left, so a child with no bulb may know too.
- **A hint is the question that splits the ways left most evenly.** If no single question could rule one
  out, it’s the start of the way out whose second question splits them most evenly.
- **Hint is on just when one or two questions could rule out a way** in the steps that are left. Follow
  it aloud, and you do rule one out within two questions.
- **The advice in a lull is true.** If it says that there’s a way out, Hint gives one. If it says that no
  one or two questions can rule out a way, none can, though three might.
- **If you’re told that you’re stuck, more questions won’t help.** After “Every question now has an
  answer that you can foresee”, no run of them, whispered or aloud, would rule out another way. A peek
  still may.

### Where the proofs stop

- **Only code in rules/ is proved.** The compiler also keeps the hiding places from the code that draws
  the page: only game.stet may deal a round, and a round gives them out only after the call. game.stet
  itself is tested, with twin rounds that hide the children differently and have to look the same at
  each step.
- **The secret is kept from the screen, and not from a cheat.** The address names the round, so anyone
  can open it in a second tab and make a call there. Par, and the fact that the dealer accepted the
  hiding places, also narrow them down for someone who runs the dealer on each way. At Noon that
  leaves just the truth in about half of the rounds.
- **The definitions share four small functions with the code:** where a child is, who is in a place,
  whether one place sees another, and whether two ways agree on a topic. A slip in those might not
  break a proof, so they’re tested against riddles worked by hand and a slow model.
- **A proof says nothing of code that crashes or never ends.** Indexes and sums are checked at run time.

The dealer searches, and **checks each round as it deals it**. So it’s proved that a round which is
dealt is settled and is a riddle, but not that one is ever found.

These are **only tested**:

- that the dealer does find a round, and that each place sees at least one other and can’t see at least two;
- that a link goes on dealing the same round. One whole deal is pinned for each level, and played on
  the page, and twenty more are pinned by a fingerprint. The dealer and the hint share
  `best_question`, so [links.tests](site/src/rules/links.tests) fails if a change there alters those deals;
- that the address and the copied link name the round on the screen. The address is checked after each
  event of every page test;
- that a link which doesn’t open its round gets the notice, and that no other does;
- that each level’s places, glimpses, steps and whispers are the numbers in the table above;
- that the radio has a key for each question that the dealer or Hint may choose;
- when the Whisper switch goes off, and that a question is whispered just when it’s on;
- that “Call them out!” calls the places that the notebook shows at that moment, and that a question
  which was left open goes when its round moves on;
- noticing that the helper or a hint was used. [helper.tests](site/src/helper.tests) plays beside someone
  with no helper, and any difference between their screens has to cost the third star;
- that the notebook shows the advice, unless there’s a warning that the placements don’t fit;
- that the tips and the warning of a foreseen answer need the helper;
- that the radio draws each bulb on the right key, with its description, and that nobody has one before
  the first question. What Chromium gives a screen reader was checked by hand;
- which turn a tip or the advice blames, the sizes of the dots, and the explanations;
- that your best stars are kept, and that a round comes back as you left it, with no step, whisper, peek
  or call refunded. [keeping.tests](site/src/keeping.tests) tries each kind of work against each way
  of leaving it. Going Back to a page that the browser had frozen is imitated there, and done in
  Chromium by [frozen_pages.mjs](test/frozen_pages.mjs);
- that looking at the map never changes your question or costs a star. A pen was only tried by hand;
- that looking back leaves the whispers out of the children’s notebooks;
- that the keyboard can bring up each tip, and a tap the reason for each of the helper’s crosses;
- that the stars, Sound, the dots and the rest can be seen in a high-contrast theme.
  [high_contrast.mjs](test/high_contrast.mjs) measures pictures of Chromium’s dark and light ones;
- everything that’s drawn or worded, including the arrows, the notebook’s squares and the transcript.

Nothing checks how the sounds sound.

## Where things are

| In site/src | What it has |
|-|-|
| rules/ | The rules, with no vars or views. Start with logic.stet, then talk.stet, deal.stet, known.stet and round.stet. way_out.stet looks a question ahead for advice.stet. secrecy.stet and fair_play.stet have only proofs |
| game.stet, draft.stet, review.stet, profile.stet | The page’s state |
| app.stet, and the other views beside it | The radio, the map, the notebook and the rest |
| picture/ | The SVG drawings, and where they go |
| words.stet | The sentences that are built from the rules’ values |

The scripts in test/ drive the built site in Chromium, for what a page test can’t do.

The page uses Stet’s look, icons, dialogs, menus, tabs, toasts and tooltips. Tooltips don’t answer to
a tap, so a tapped cross has its reason in a floating panel. The notice of a damaged link is the
look’s alert, since on a phone a toast would cover the button that closes How to play. The page leaves
out extra/data_table, since the notebook is a board of buttons with nothing to sort, filter or page,
and it has to stay a grid on a phone. It leaves out extra/zoomable too, since the whole map always fits.
