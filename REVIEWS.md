# Reviews

The four bugs below have since been fixed, and so has the tap on the map. The owner kept the rest as it is.

## 2027-01-09, at ce9673d

A second look, at what the review below left out. Three more bugs, worst first, and none is in the rules.
The program hasn't changed since that review, so its bug is still open too.

### Bug: “Copy a link to this round” doesn't copy a link that a friend can open

Open `?round=noon-7`, press “Copy a link to this round”, and paste anywhere.

**Right:** the whole address, as the address bar has it. README.md says that “a friend who opens it gets
the same one”, and the button is there to send it.

**What it did:** it said “Link copied. It deals this same round.”, and pasted just `/?round=noon-7`, with
no scheme or site. It did so every time, in the released site and under `stet run`. The test “the link
that's copied names the round” passes all the same.

### Bug: in a high-contrast theme, levels show stars that weren't earned, and Sound can't be seen

Turn on forced colors, as a Windows contrast theme does. This was seen with Chromium's emulation of
`forced-colors: active`, both dark and light. Open `?round=noon-14` as a new player.

**Right:** no level shows an earned star, the Sound button can be seen, and each open square has its dot.

**What it did:** Teatime, Sunset, Dusk and Night each showed three solid stars, though none had been played.
The Sound button was a blank gap for as long as the sound was on. The notebook had no dots, though How to
play says that it “draws bigger dots for what's likelier”.

### Bug: after a link with a `#` and Back, the address names a different round from the page

This one is rare. In one tab:

1. Open `?round=noon-7`, and then `?round=noon-7#x` from the address bar. Opening the second one twice
   does as well.
2. Press Night, and ask Ada where Ben is.
3. Press Back.

**Right:** the page and the address have the same round. README.md says “The address names the round”.

**What it did:** the address said noon-7, and the page went on with the Night round. The link button
copied noon-7 and said “It deals this same round”. A reload put noon-7 in place of the Night round.

### For the owner to decide

- **On a phone, looking at the map changes the question.** A tap on a place is how you light up its view,
  and it also picks that place as the topic, which neither How to play nor README.md says. In noon-14,
  press Hint and tap the oak: “where Ben is” becomes “who is up the oak”. With a child chosen and the
  helper on, such a tap also costs the third star. A second or third tap on the same place lights nothing.
- **Very large text doesn't quite fit.** With the browser's font size at 24, the page scrolls sideways on
  a phone 320 or 360 wide, and at 1280 the radio overlaps the map's edge. At 20, “Everyone” can outgrow
  its key.

### What was tried

All of it was in Chromium, on the released site, apart from the dealing, which ran as native code.

- The clipboard, links with a `#`, and Back to a page that the browser hadn't frozen.
- The keyboard: the order of Tab, its tips, the focus after the last step, and holding Enter or Space on
  Peek, the call and New round. A held key spent nothing, and no tip got in the way of a click.
- 17 window sizes from 320 to 1920 wide, at three font sizes, and the Peek menu on short screens.
- The notes that are played for a yes, a no and a win, also after Back, and none with the sound off.
- 10,000 seeds at each level, which all dealt a round. The hardest, night-7418, took 140 of the dealer's
  1,000 tries. It loaded in 1.2 s, or 6.7 s with the processor slowed six times.
- A lull in which the children still had all 2,520 ways, which loaded in 0.6 s, and a tab with 3,000 saved rounds.
- Two tabs winning together. One tab's best stars were lost only when timers made both calls at the same
  instant, which a player can't do.

Not tried: other browsers, a real phone, screen reader or Windows theme, and listening to the sounds.

## 2027-01-09, at 4e2915c

One bug, which is rare. No child's answer, count, hint, bulb or star was wrong.

### Bug: after Back, “Take the chance” calls places that the notebook no longer has

In one tab of Chromium, with the helper on:

1. Open `?round=noon-2`. Place Ada up the oak, Cleo in the tent and Elsie in the shed. Press
   “Call them out!”, and leave “Call them out now?” unanswered.
2. From the address bar, open `?round=noon-3`, and then `?round=noon-2` again.
3. Ask Ben where Ada is, and Ada where Cleo is. That settles the round.
4. Press Back twice. The notebook says “1 way left” and “That settles it!”, and it and the map have all
   five children in their real places. The old question is still open over them.
5. Press “Take the chance”.

**Right:** the call is what the notebook shows, and wins, or else the old question has gone. README.md
says that Back “takes up where you left off”, and the page showed the right answer as the player's own.

**What it did:** the question said “There are still 6 ways that they could be hiding”, and accepting it
called the places from step 1: “Clang! Pip kicked the can. Ada was in the tent, not the oak. Cleo was up
the oak, not the tent.” The one call is spent, and a reload keeps the loss.

### For the owner to decide

- **A child who knows often has no bulb.** In noon-132243, ask Elsie where Ada is. Nobody has a bulb, yet
  Ben says yes to “where everyone is”. Counting each child after each turn of the random rounds below,
  35% of those who knew were due no bulb, and 43% at Night. README.md explains this, and it keeps the
  secret, but the ticket wanted a warning in time to whisper, and a player can't rely on it for that.
- **The advice can be to peek when questions alone would do.** In teatime-110, ask Cleo who is in the
  barrel, and Elsie who is in the tent. With 6 steps left it says “It’s time to peek”, though three more
  questions settle the round (Ada about Cleo, Cleo about the shed, Ada about Cleo). README.md names this.
- **Back doesn't return to a round that was left by a button,** such as New round or “On to Teatime”.
  It goes to the page before, so the round and its look back can be had again only by someone who noted
  its link. That's easy to do by accident on a phone. At 390 by 844, “On to Teatime” can come up under
  the finger that tapped “Call them out!”, and a second tap 0.35 s later left the result with no warning.

### What was tried

- 792 random rounds of the built page in Chromium, at all five levels, with whispers, peeks, hints, marks
  and the helper on and off. A separate model, which read only the map and the answers, checked each
  count, square, dot, tip, bulb, hint and piece of advice. After the call it checked each answer and its
  explanation, the stars, par's questions and some of the children's notebooks. They all agreed, and each
  result was the same after a reload. The slowest load took 0.9 s, and the slowest click 0.2 s.
- Back and Forward between frozen pages of one round and of two, and back from another page.
- 21 odd or damaged links, saved text that was cut short or impossible, and storage that was full or
  blocked. The page played on, and said when it couldn't save.
- Pressing Ask, a peek, the call and New round twice, by mouse, touch or Enter.
- Pictures at 320 by 640, 667 by 375 and 1366 by 768, including the bulbs and How to play.

Not tried: other browsers, a real phone or screen reader, and the sounds.
