# Reviews

## 2027-01-08, at 13d3c53

I found one bug, in the coach's advice. I found none in boarding, timing, the standings or the records.

**Tried,** in Chromium and in page tests:

- The records ticket's cases 5 and 6, a whole Cup, a new Cup, replays, and sorting and paging a full logbook.
- Ten challenge links, most of them damaged. Dragging a slider past its limit, dragging an athlete, and a held Enter.
- Full storage, saved text that's cut short or edited, two tabs at once, and going back to the version
  before records.
- Pictures at 320, 800 and 1280 px. I didn't try sound, touch or another browser.
- 60,000 drawn plans, over the three tracks. Everyone jumped in each, and each ended in a finish or a crash.

### Bug: following the coach can put the team out of the Cup

- **Input.** On a new page, open The Cup. Run heat 1 straight, with Bruno 20, Ingrid 24, Kofi 28 and Pip 36.
  It takes 23.15. The card says "Everyone got in with ease, so they can all run further", beside the plan
  for heat 2 on the same track. Add one meter to each mark (21, 25, 29, 37), and run heat 2.
- **The right answer.** The coach doesn't advise running further here. README.md has "The coach says to run
  further only if one more meter is allowed and gives a faster time". Heat 1 can't be run again, so a player
  in this Cup can only take the advice in heat 2. There the unchanged plan stands, in 23.19, and one more
  meter has no time.
- **What it did.** It gave that advice, and heat 2 ended with "No time. Pip was left behind. We're out of the
  Cup." That can't be undone.
- **How often.** Of 7,070 drawn plans that got advice to run further after heat 1, taking it put the team out
  of heat 2 in 349. In 233 of those, the unchanged plan would have stood.

The Cup's ticket said that "the bars and the coach use the figures that were judged", and the advice is true
of the heat just run. But nothing on the card says that it's only about that heat.

### For the owner to decide

I saw each of these, and don't count them as bugs.

1. **Going back to the version before records loses some of them, with no warning.** After case 6, I made one
   Meadow run on that version (89f9031), and opened what it saved on today's page. The Glacier's Start record
   had gone from 6.75 to 6.84, Upper from 9.93 to 10.00, and the dream time from 29.80 to 29.96. The browser
   keeps the earlier text as `logbooks.replaced`, but the page doesn't read it.
2. **A tab whose save has failed may never save again.** Fill the storage and make a run, then free the
   storage and make a run in a second tab. The first tab goes on saying that it couldn't save, doesn't show
   the second's runs, and saves none of its own. A reload mends it, and loses those runs and their records.
   After a failed heat 1, it likewise keeps offering a heat that the other tab has run, but can't start it.
3. **One damaged logbook now costs every track's records too.** There's a warning. You settled this for
   runs before there were records, and a record may be the best of far more than 40 runs.
4. **A record whose run has left the logbook is believed as it's saved.** With 9.93 edited to 0.93, the page
   shows a dream time of 20.80. Unlike a run's split, it has no total to be checked against.
5. **Two tabs that push off in the same instant lose one run,** as README.md warns. A script lost 15 of 30
   that way. A person could hardly do it.
6. **In a full logbook, a marked split can vanish while the new run is still on the ice.** After case 5 and
   37 more runs, run 1's row and its marked 6.75 go at Push off. The records above the logbook don't change.
