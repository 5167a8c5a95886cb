# I Don’t Know Either

This is a game for people who like hat riddles. Five children are hiding in a yard, and a map shows
which hiding places can see which. You ask them things like “Ada, do you know where Ben is?” over toy
radios. They reason perfectly, so even a no tells you something. Your job is to place all five before
Pip, who takes a step for each question, kicks the can.

## Running it

The game is a web page of HTML and SVG, written in Stet.

    stet run --watch    # serves it at http://127.0.0.1:8080, and needs Node 22.15 or later
    stet test           # runs the tests, and with --scripts those in test/ too
    stet prove          # proves the claims
    stet release        # writes the site to site/dist

## A first round

Open http://127.0.0.1:8080/?round=noon-2, and press “Ready or not!”. You saw Ben hide in the kennel and
Dev behind the laundry, so Ada, Cleo and Elsie have the shed, the tent and the oak. A *way* is one way
that all five could be hiding, and the notebook says “6 ways left”.

1. On the radio, press Ben under “Call”, Ada under “and ask about”, and then Ask. Ben says “I don’t
   know.” The kennel sees the oak, so Ada isn’t up it, and 4 ways are left.
2. Ask Ada where Cleo is. She says “I don’t know either.” From the shed she would have seen Cleo, so
   she is in the tent. The tent sees the shed, so Cleo isn’t there, and must be up the oak.
3. The notebook now has Elsie in the shed, and says “That settles it!”. Press “Call them out!”. The
   page says “Found them all!” and “It took 2 questions. Par is 3.”, and you earn two stars.

## The rules

### The children

Each hiding place holds at most one child. You can ask a child whether they know where another child
is, who is in some place, or where everyone is. Knowing that a place is empty counts as knowing who is
in it. A child says yes exactly when what they see and the earlier answers aloud settle the matter.

### The round

| Level | Places | Children you glimpse | Ways to start with | Steps | Whispers |
|-|-|-|-|-|-|
| Noon | 5 | 2 | 6 | 5 | 1 |
| Teatime | 6 | 2 | 24 | 8 | 1 |
| Sunset | 7 | 2 | 60 | 10 | 2 |
| Dusk | 6 | 1 | 120 | 11 | 2 |
| Night | 6 | 0 | 720 | 13 | 3 |

Each place sees at least one other, and can’t see at least two. Each question takes one step. Once a
round you can spend two steps to **peek** in a place that you didn’t glimpse, and find who is there.

Your glimpses and your peek teach the children nothing. You need that edge, because someone who knows
only what’s been said aloud never knows more than a child does, and would usually end with a guess.

A round is dealt only once the dealer has found questions that settle it in time, with no whisper or
peek. Their answers include a no, and a yes that the child couldn’t have given at the start. **Par** is
how many the dealer took, which isn’t always the fewest. Other questions may fail to settle the round.

You get one **call**, even after the last step, and you win if it’s right. A win earns one star. You
get another for being certain within par with no peek, and a third for being certain with no helper or
hints. For that one, turn the helper off before you put your first question together. Afterward you can
**look back**: each answer is explained, and you can open any child’s own notebook at any moment.

### Whispers

An answer aloud teaches the children as much as it teaches you, until they know everything and only
say yes. A whisper keeps them guessing. Turn on the Whisper switch, and your next question gets the yes
or no that it would get aloud, but no child learns from it, not even the one you asked.

A whisper takes a step and counts against par like any question, and costs no star. It’s numbered with
the other turns, and marked “whispered”. It tells what the child knew when asked, whatever they learn
later. A whispered no is always “I don’t know.”, and answers aloud are worded as if there were no whispers.

The radio shows how many whispers are left, and the switch can’t be turned on without one, or without a
step. It goes off after a question or a peek, with a new round or a reload, and when you press Hint,
since a way out of a lull has to begin aloud.

### The map and the notebook

Point at a place, tab to it or tap it to light up its view and read its caption. A mouse click, Enter
or Space also makes it your question’s topic. A tap, by a finger or a pen, changes nothing else.

Click the notebook’s squares to place children or cross them out. Its **helper** crosses out whatever
the answers rule out, whispered or aloud, and you can point at such a cross, tab to it or tap it to read
why. It also warns you of an answer that you can foresee, and of placements that can’t all be right,
which takes the place of the advice. With the helper off, no answer changes the squares or the map’s
faces, and no mark changes the advice. The count of ways and the advice still show, and cost no star.

### Bulbs

With the helper on, a bulb on a Call key means that the child knows where everyone is, and will say yes
to anything. The key’s tip and its description for a screen reader say “Knows where everyone is”.

A child gets a bulb just when they know in *every* way that you have left, since lighting it sooner
would give away hiding places. About a third of the children who know have no bulb, so you can’t count
on one to tell you when to whisper. In noon-132243, once Elsie is asked where Ada is, Ben and Dev know
but have no bulbs, because noon-44756 looks the same to you and there they don’t.

Nobody has a bulb before the first question. After it, a whisper or a peek can light one by showing you
that a child already knew. Bulbs change no answer, step, count, hint or star. You can still ask a child
who has one, and Hint may choose them.

### Hints, lulls and dead ends

**Hint** fills in the question that splits your ways most evenly. Neither it nor the advice suggests a
whisper, though you can turn the switch on afterward.

In a *lull* you can foresee every answer, but one may still be news to the children and change what
they say next. A *way out* is such a question, asked aloud, after which a second could rule out a way,
with steps left for both. If there is one, the advice says so, and Hint gives the one whose second
question splits the ways most evenly. If not, Hint is off, and the advice is to peek or that you may
have to guess. The page looks no further than two questions. A longer run seldom helps, but it can, as
in teatime-110, so a lull isn’t called a dead end.

At a *dead end* the advice is “Every question now has an answer that you can foresee”. A peek may still
help then, but no run of questions will, whispered or aloud, so spend your whispers sooner.

### Links and keeping your work

The address always names the round on the screen. If Back or Forward only crosses a link with a `#`,
that round stays. The link button copies the whole address, and a friend who opens it gets the same
round. An address with no round opens the tab’s latest, or else a new one at the first level that you
haven’t won. If a link’s round can’t be opened, the page deals a new one without guessing what was
meant, and says so until you dismiss the notice, start another round or reload.

Until it’s closed, a tab keeps each round that it has opened, with its turns, marks and helper’s switch.
A reload, Back or the round’s link takes up where you left off, and refunds nothing. If Back finds that
the round has moved on, a “Call them out now?” or “Give up this round?” that you left open is gone, with
nothing called or given up. Your best stars are kept in the browser. If the page can’t save, it says so
and plays on.

### High contrast

In a high-contrast theme, a star that you haven’t earned is hollow, and the notebook’s dots keep their
sizes. A pressed key, the current level and Sound while it’s on have the theme’s highlight.

### Limits

- Stet’s pages are experimental. This one has been tried only in Chromium, and not with a real phone,
  screen reader or Windows theme.
- The hiding places are kept from the screen until the call, but not from a cheat. Anyone can open the
  round in a second tab and call there. Someone who runs the dealer on each way can also narrow them down
  by par and by which ways it accepts, which at Noon leaves just the truth in about half of the rounds.
- Back doesn’t return to a round that you left by a button, such as New round or “On to Teatime”, though
  its link still opens it. On a phone, a second tap after “Call them out!” can land on such a button.
- A jump through the history past a link with a `#` may also leave a round that only its link opens.
- An open Peek menu stays open after Back.
- A round that’s hard to deal, such as night-7418, takes over a second to load, and several on a slow device.
- With very large text, the page may scroll sideways, the radio may overlap the map, and “Everyone” may
  outgrow its key.

## What is proved, and what is only tested

The proofs hold for every yard and every run of moves. They cover what the code in site/src/rules works
out, and [logic.stet](site/src/rules/logic.stet) defines what it means for a child to know something.

### Proved

- **The children.** No two share a place, in the round, your placements or the map. They answer just as
  the rules say, and no answer rules out the truth. Take the whispers out of a round, and every other
  yes or no is the same.
- **The deal.** A round has its level’s places and glimpses, and the glimpses alone never settle it. The
  dealer’s questions have their no and their yes, and a player who asks them is left with just the truth,
  within par. The dealer checks this on each round that it deals, so it isn’t proved to find one.
- **The play.** Any question is answered while there’s a step left and you haven’t called. A round keeps
  to its steps, its whispers, its one peek and its one call. The peek finds who is really there, and the
  win and the stars are given by the rules. The transcript has every turn, true and in order, and none
  is changed or dropped.
- **The secret.** Until the call, two rounds with the same level, yard, glimpses and par tell you just
  the same, for as long as they give the same answers and peek. That includes the advice, the hint, the
  bulbs and the notebook.
- **The notebook.** After each turn, the ways left are exactly those that fit what you’ve seen and
  heard, each counted once. The notebook never crosses out a real place or is certain of a wrong one.
  While your placements are right, it never says that they or another real place don’t fit. An answer
  that it foresees is right. The two rules for when the helper is off also hold.
- **The bulbs.** They light just as the rules say. A bulb is never wrong, and the yes that it stands for
  would rule out no way.
- **Hint and the advice.** Hint gives the question that the rules describe. It’s on just when one or two
  questions could rule out a way in time, and following it aloud does so. What the advice says of a
  lull, a way out or a dead end is true.

A proof says nothing of code that crashes or never ends, and indexes and sums are checked at run time.
The definitions also share four small functions with the code: where a child is, who is in a place,
whether one place sees another, and whether two ways agree on a topic. A slip in those might not break a
proof, so they’re tested against riddles worked by hand and a slow model.

### Only tested

Everything that the page draws, words, saves or does at a click is only tested. So are these rules.

- **The deal.** Tests check that the dealer finds a round, what each place can see, and the table’s
  numbers. [links.tests](site/src/rules/links.tests) pins 21 deals at each level, so that old links keep
  their rounds. The dealer and Hint share `best_question`, so a change there can fail it.
- **The play.** Tests check that the radio has a key for each question that the dealer or Hint may choose,
  that a question is whispered just when the switch is on, and that the call is what the notebook shows.
  They also check the explanations, and that looking back leaves whispers out of the children’s notebooks.
- **The third star.** Noticing that you had help is tested by playing beside someone with no helper. Any
  difference between the two screens has to cost the star.
- **The secret.** The compiler lets only game.stet deal a round, and that file is tested with twin rounds,
  which hide the children differently and have to look the same at each step.
- **The notebook and the bulbs.** Tests check that the tips and warnings come just when they should,
  which turn they blame, the sizes of the dots, and that nobody has a bulb before the first question.
- **Links and keeping.** The address is checked after each event of every page test. Each kind of work is
  tried against each way of leaving it, and [frozen_pages.mjs](test/frozen_pages.mjs) goes Back to a page
  that Chromium had frozen.
- **Access.** Tests check that the keyboard can bring up each tip, that a tap gives each cross’s reason,
  and that looking at the map changes no question and costs no star.
  [high_contrast.mjs](test/high_contrast.mjs) measures pictures of Chromium’s dark and light themes.

A pen, storage that’s full, and what Chromium gives a screen reader were only tried by hand. Nothing
checks how the sounds sound.

## Where things are

| In site/src | What it has |
|-|-|
| rules/ | These are the rules, with no vars or views. Start with logic.stet, then talk.stet, deal.stet, known.stet and round.stet. secrecy.stet and fair_play.stet have only proofs. |
| game.stet, draft.stet | These hold the round in play, and the question that’s being put together. |
| saves.stet, profile.stet, address.stet | These keep the tab’s rounds, the player’s stars and choices, and the address. |
| app.stet, and the views beside it | These are the radio, the map, the notebook and the rest. |
| picture/, words.stet | These have the drawings, and the sentences that are built from the rules’ values. |
| *.tests | Each file of page tests is named for its subject, such as peek, stars or keeping, and playing.tests has their helpers. |

The page uses Stet’s look, icons, dialogs, menus, tabs, toasts and tooltips. Tooltips don’t answer to
a tap, so a tapped cross has its reason in a floating panel. The notice of a damaged link is the
look’s alert, since on a phone a toast would cover the button that closes How to play. The page leaves
out extra/data_table, since the notebook is a board of buttons with nothing to sort, filter or page,
and it has to stay a grid on a phone. It leaves out extra/zoomable too, since the whole map always fits.
