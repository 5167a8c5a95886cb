# Reviews

## 2027-01-09, at 4e2915c

One bug, which is rare. No child's answer, count, hint, bulb or star was wrong.

### Bug: after Back, “Take the chance” calls places that the notebook no longer has

In one tab of Chromium, with the helper on:

1. Open `?round=noon-2`. Place Ada up the oak, Cleo in the tent and Elsie in the shed. Press
   “Call them out!”, and leave “Call them out now?” unanswered.
2. From the address bar, open `?round=noon-3`, and then `?round=noon-2` again.
3. Ask Ben where Ada is, and Ada where Cleo is. That settles the round.
4. Press Back twice. The notebook says “1 way left” and “That settles it!”, and it and the map have all
   five children in their real places. The old question is still open over them.
5. Press “Take the chance”.

**Right:** the call is what the notebook shows, and wins, or else the old question has gone. README.md
says that Back “takes up where you left off”, and the page showed the right answer as the player's own.

**What it did:** the question said “There are still 6 ways that they could be hiding”, and accepting it
called the places from step 1: “Clang! Pip kicked the can. Ada was in the tent, not the oak. Cleo was up
the oak, not the tent.” The one call is spent, and a reload keeps the loss.

### For the owner to decide

- **A child who knows often has no bulb.** In noon-132243, ask Elsie where Ada is. Nobody has a bulb, yet
  Ben says yes to “where everyone is”. Counting each child after each turn of the random rounds below,
  35% of those who knew were due no bulb, and 43% at Night. README.md explains this, and it keeps the
  secret, but the ticket wanted a warning in time to whisper, and a player can't rely on it for that.
- **The advice can be to peek when questions alone would do.** In teatime-110, ask Cleo who is in the
  barrel, and Elsie who is in the tent. With 6 steps left it says “It’s time to peek”, though three more
  questions settle the round (Ada about Cleo, Cleo about the shed, Ada about Cleo). README.md names this.
- **Back doesn't return to a round that was left by a button,** such as New round or “On to Teatime”.
  It goes to the page before, so the round and its look back can be had again only by someone who noted
  its link. That's easy to do by accident on a phone. At 390 by 844, “On to Teatime” can come up under
  the finger that tapped “Call them out!”, and a second tap 0.35 s later left the result with no warning.

### What was tried

- 792 random rounds of the built page in Chromium, at all five levels, with whispers, peeks, hints, marks
  and the helper on and off. A separate model, which read only the map and the answers, checked each
  count, square, dot, tip, bulb, hint and piece of advice. After the call it checked each answer and its
  explanation, the stars, par's questions and some of the children's notebooks. They all agreed, and each
  result was the same after a reload. The slowest load took 0.9 s, and the slowest click 0.2 s.
- Back and Forward between frozen pages of one round and of two, and back from another page.
- 21 odd or damaged links, saved text that was cut short or impossible, and storage that was full or
  blocked. The page played on, and said when it couldn't save.
- Pressing Ask, a peek, the call and New round twice, by mouse, touch or Enter.
- Pictures at 320 by 640, 667 by 375 and 1366 by 768, including the bulbs and How to play.

Not tried: other browsers, a real phone or screen reader, and the sounds.
