# I Don’t Know Either

Five children are hiding in a yard, and a map shows which hiding places can see which. You ask them
things like “Ada, do you know where Ben is?” over toy radios. They reason perfectly and everyone
hears every answer, so even a no teaches the others something. Place all five before Pip, who takes
a step for each question, kicks the can.

It’s a web page of HTML and SVG, written in Stet. Stet’s pages are experimental, and this one has
only been tried in Chromium.

    stet run --watch    # serves it at http://127.0.0.1:8080, and needs Node 22.15 or later
    stet test           # runs the tests
    stet prove          # proves the claims
    stet release        # writes the site to site/dist

## How to play

- **Ask.** Pick a child on the radio, and ask if they know where another child is, who is in some
  place, or where everyone is. Knowing that a place is empty counts as knowing who is in it.
- **Take notes.** Click the notebook’s squares to place children or cross them out. Its helper
  crosses out whatever the answers rule out. Turn it off to do that yourself, and the page then only
  counts the ways that are left, and says when no question can narrow them.
- **Peek,** once a round, for two steps. **Hint** fills in the question that splits the ways most evenly.
- **Call them out.** There’s one call, which you can still make after the last step. You get a star
  for being right, one for being certain within par with no peek, and one for being certain with no
  helper or hints.
- **Look back.** Afterward each answer is explained, and you can open any child’s own notebook at
  any moment of the round.

The address names the round, so a friend who opens it gets the same one. A round lasts over a
reload, and your best stars are kept in the browser.

| Level | Places | Children you see hide | Ways to start with | Steps |
|-|-|-|-|-|
| Noon | 5 | 2 | 6 | 5 |
| Teatime | 6 | 2 | 24 | 8 |
| Sunset | 7 | 2 | 60 | 10 |
| Dusk | 6 | 1 | 120 | 11 |
| Night | 6 | 0 | 720 | 13 |

### Why you get glimpses and a peek

The brief has neither. But a player who knows only what’s been said never knows more than a child
does, and once two ways are left, every question has the same answer in both. Most games played like
that end in a guess. So all but the last level start with something that you saw and the children
don’t know you saw, and the peek is a way out of a dead end. The dealer never uses the peek.

Every round can be settled, but not by every choice of questions. Par is what the dealer’s own
questions took, which isn’t always the fewest possible.

## The rules that it keeps

[logic.stet](site/src/rules/logic.stet) defines what it means for a child to know something, in about
40 lines that never run. These are **proved**, for every yard and every run of questions:

- **Each hiding place holds at most one child.** The type for a way of hiding can’t say otherwise,
  and the notebook’s placements can’t either.
- **Children answer only from what they see and what’s been said.** Two ways of hiding that fit the
  talk and look the same to a child get the same answer from that child. A peek doesn’t change the talk.
- **They never lie, and they reason perfectly.** A child says yes exactly when every way that fits
  their view and all the earlier answers agrees on the matter. No such way is left out, and no answer
  ever rules out the truth.
- **A round is dealt only with questions in hand that settle it.** Their answers and the player’s
  glimpses leave the true way and no other, within the level’s steps.
- **The ways left are exactly those that fit** what the player has heard and seen.
- **The round keeps to its steps,** and answers any question while there are steps left and no call
  has been made. It has at most one peek and one call, and is won exactly when the call is right.

The definitions share three small functions with the code: where a child is, whether one place sees
another, and whether two ways agree on a topic. A slip in those wouldn’t break a proof, so they’re
tested against riddles worked by hand and a slow model.

These are **only tested**:

- that the dealer does find a round, and that its questions include a no and a yes that came from listening;
- that no way is counted twice, and that a hint is the most even split;
- where you may peek, the stars, the advice, the explanations, and saving and restoring a round;
- everything that’s drawn or worded, including the arrows, the notebook’s squares and the transcript.

Nothing checks how the sounds sound.

## Where things are

| In site/src | What it has |
|-|-|
| rules/ | The rules, with no vars or views. Start with logic.stet, then talk.stet, deal.stet and round.stet |
| game.stet, draft.stet, review.stet, profile.stet | The page’s state |
| app.stet, and the other views beside it | The radio, the map, the notebook and the rest |
| picture/ | The SVG drawings, and where they go |
| words.stet | The sentences that are built from the rules’ values |

The page uses Stet’s look, icons, dialogs, menus, tabs, toasts and tooltips. It leaves out
extra/data_table, since the notebook is a board of buttons with nothing to sort, filter or page, and
it has to stay a grid on a phone. It leaves out extra/zoomable too, since the whole map always fits.
