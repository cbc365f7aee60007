# Reviews

## 2027-01-08, at 13d3c53

I found one bug, in the coach's advice. I found none in boarding, timing, the standings or the records.

**Tried,** in Chromium and in page tests:

- The records ticket's cases 5 and 6, a whole Cup, a new Cup, replays, and sorting and paging a full logbook.
- Ten challenge links, most of them damaged. Dragging a slider past its limit, dragging an athlete, and a held Enter.
- Full storage, saved text that's cut short or edited, two tabs at once, and going back to the version
  before records.
- Pictures at 320, 800 and 1280 px. I didn't try sound, touch or another browser.
- 60,000 drawn plans, over the three tracks. Everyone jumped in each, and each ended in a finish or a crash.

### Bug: following the coach can put the team out of the Cup

- **Input.** On a new page, open The Cup. Run heat 1 straight, with Bruno 20, Ingrid 24, Kofi 28 and Pip 36.
  It takes 23.15. The card says "Everyone got in with ease, so they can all run further", beside the plan
  for heat 2 on the same track. Add one meter to each mark (21, 25, 29, 37), and run heat 2.
- **The right answer.** The coach doesn't advise running further here. README.md has "The coach says to run
  further only if one more meter is allowed and gives a faster time". Heat 1 can't be run again, so a player
  in this Cup can only take the advice in heat 2. There the unchanged plan stands, in 23.19, and one more
  meter has no time.
- **What it did.** It gave that advice, and heat 2 ended with "No time. Pip was left behind. We're out of the
  Cup." That can't be undone.
- **How often.** Of 7,070 drawn plans that got advice to run further after heat 1, taking it put the team out
  of heat 2 in 349. In 233 of those, the unchanged plan would have stood.

The Cup's ticket said that "the bars and the coach use the figures that were judged", and the advice is true
of the heat just run. But nothing on the card says that it's only about that heat.

### For the owner to decide

I saw each of these, and don't count them as bugs.

1. **Going back to the version before records loses some of them, with no warning.** After case 6, I made one
   Meadow run on that version (89f9031), and opened what it saved on today's page. The Glacier's Start record
   had gone from 6.75 to 6.84, Upper from 9.93 to 10.00, and the dream time from 29.80 to 29.96. The browser
   keeps the earlier text as `logbooks.replaced`, but the page doesn't read it.
2. **A tab whose save has failed may never save again.** Fill the storage and make a run, then free the
   storage and make a run in a second tab. The first tab goes on saying that it couldn't save, doesn't show
   the second's runs, and saves none of its own. A reload mends it, and loses those runs and their records.
   After a failed heat 1, it likewise keeps offering a heat that the other tab has run, but can't start it.
3. **One damaged logbook now costs every track's records too.** There's a warning. You settled this for
   runs before there were records, and a record may be the best of far more than 40 runs.
4. **A record whose run has left the logbook is believed as it's saved.** With 9.93 edited to 0.93, the page
   shows a dream time of 20.80. Unlike a run's split, it has no total to be checked against.
5. **Two tabs that push off in the same instant lose one run,** as README.md warns. A script lost 15 of 30
   that way. A person could hardly do it.
6. **In a full logbook, a marked split can vanish while the new run is still on the ice.** After case 5 and
   37 more runs, run 1's row and its marked 6.75 go at Push off. The records above the logbook don't change.

## 2027-01-08, second review, at 02c5d74

I looked where the review above didn't, and found two bugs. Each changes the plan when the player didn't mean
to, and can cost a Cup. I found none in the rules. The coach's bug above is still open.

**Tried,** on the built page in Chromium:

- Touch, which was emulated: taps, double taps, scrolling, dragging an athlete and tapping the chart.
- Double clicks, planning by keyboard, a held Space, and a held Enter with Shift, Ctrl or Alt.
- Sound, by measuring its output. Each tone of a clean run came on time, and it fell silent after the run and
  when it was turned off. I didn't listen to it, or try a real phone or another browser.
- Blocked storage, coming back by the Back button after another tab had run heats, and a frozen tab.
- 1,091 random steps in two tabs. After each, both canvases matched a fresh painting, and the splits in the
  logbook or the list of heats matched what was saved.
- A long result card at ten sizes from 320 to 2560 px, a podium of four teams, forced colors, and sorting in a
  German locale.
- Outside the browser, 3,000 drawn Cups, with 13,452 heats. However tired they were, everyone jumped, and each
  heat ended in a finish or a crash.

### Bug 1: scrolling on a phone changes the plan

- **Input.** On a new page, on a 390 × 844 touch screen, open The Cup, run heat 1 with the plan as it comes
  (14, 18, 22, 26), and go on to heat 2. Scroll down toward the standings, with a straight upward swipe that
  happens to start on Kofi's slider, 300 px from the left and well clear of its knob. Scroll back, and push off.
- **The right answer.** A swipe that scrolls the page leaves the plan alone, since SPEC.md has the player choose
  it. Heat 2 then stands in 24.02, as it does if the swipe starts 45 px higher.
- **What it did.** The page scrolled, and also saved Kofi 48 and Pip 50. Heat 2 ended with "No time. Kofi was
  left behind. We're out of the Cup." At the top of the page, where Push off is, the marks' sliders are off the
  screen. The opening angle moves in the same way, and so does a plan in practice.
- **How often.** Of 97 swipes that started at even steps down the planner, 31 changed the plan. On a phone the
  planner has to be scrolled past to reach the standings, the chart or the logbook.

A bare slider on an empty page does the same in this Chromium, so the page inherits this from the browser.
Confirm it on a real phone.

### Bug 2: a double click on Watch or Use plan can change the plan

- **Input.** On a new page, 1366 × 657 inside the window, open The Cup, run heat 1 with marks 22, 24, 26, 28,
  and go on to heat 2. Scroll to the foot of the page, and double-click the middle of heat 1's Watch, with 0.15 s
  between the clicks. Skip to the finish, go on to heat 2, and push off.
- **The right answer.** Watching a heat leaves the plan alone. After a single click, heat 2 stands in 23.11.
  The page already allows for a double click on Push off.
- **What it did.** The replay began, and Pip's mark went from 28 to 46 and was saved. Heat 2 ended with "No time.
  Pip was left behind. We're out of the Cup." The new mark shows in the planner, but nothing draws the eye to it.
- **In practice too.** At 1280 × 800, make 12 runs with marks 22, 26, 30, 34, and scroll to the foot. A double
  click on run 12's Use plan gives 22, 46, 48, 50, which is no run's plan. One on run 7's Watch gives
  10, 12, 14, 16.
- **How often.** It depends on where the button is in the window. I tried each Watch after each of heats 1 to 5,
  from the foot of the page. Of those 15, the plan changed in 7 at 1366 × 657, 5 at 1024 × 700 and 2 at
  1280 × 800. By double tap, it changed in 4 at 390 × 844 and none at 390 × 664.

### For the owner to decide

I saw each of these, and don't count them as bugs.

1. **A slow double tap on "On to heat 2" runs heat 2.** Push off takes that button's place. A second tap after
   about 0.25 s is ignored, but one after about 0.35 s starts the heat, with whatever plan is in hand.
2. **A drag that outlasts a heat goes on in the next track's plan.** I was dragging Pip's slider as heat 2 ended.
   The Meadow's mark was left at 35, the Gorge's went from 26 to 39, and heat 2's result card gave way to heat 3's
   start.
3. **With forced colors, the chart's key is the same for every run,** and the bars on the athletes' cards vanish.
   Their figures and the records' boxes can still be read.
