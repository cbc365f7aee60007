# The Driverless Bobsled

This team has four strong pushers and nobody who can drive. You plan the start, and then watch the
sled swing down the banked ice by itself.

It's a web page written in Stet, and drawn on a 2D canvas. Stet's pages are experimental, and this
one has only been tried in Chromium.

    stet run --watch    # serves it at http://127.0.0.1:8080
    stet prove          # proves the rules
    stet test           # runs the tests, which need Node 22.15 or later and Chromium
    stet release        # writes the site to site/dist

## How to play

1. Set the **opening angle**. A groove holds the sled to it for the first 12 m.
2. Drag the athletes into their **boarding order**. The first in sits in front. Weight in the nose
   calms the swing but plows the ice, and weight in the tail glides but keeps swinging.
3. Set **how far each one runs**. Later jumps add speed, but the sled may get away.
4. **Push off.** Your splits and your line are compared with your best run, whose gold ghost races
   beside you. The bars on each athlete's card show how near their limits the last jump was.

Each of the three tracks has medal times and a logbook, from which you can watch a run again, compare
with it, or take up its plan. **Challenge a friend** copies a link to your best run.

## The rules

These are the brief's.

| Rule | Proved | Only tested |
|-|-|-|
| An athlete boards only if the sled is within reach and slow enough to catch. | A jump succeeds exactly when its gap and speed are both within that athlete's limits. | That the gap and the speed are measured truly, at the athlete's mark. |
| Missing athletes add no weight. | A miss leaves the sled's weight and balance as they were, and boarding adds just that athlete's weight. | That the ride uses that weight and balance. |
| A time stands only with all four aboard. | A run has a time exactly when all four seats are taken and all four gates are passed. Each seat is jumped for by the athlete whom the plan put there, and a plan has each athlete once. | That the page shows such a run as "No time", and gives it no medal. |
| The splits add up exactly, in hundredths of a second. | Each split is a positive whole number of hundredths, and they add up to the time. | That the clock is read at the right instant at each gate. |

It's also proved that the best run is the fastest one whose time stands, and that adding a run to a
full logbook never loses the best time. Everything else is only tested: the physics, the medals (gold
can be won on every track), links, saving, and the page's figures, chart and picture. Tests check when
each sound is due, but nobody has listened to them.

These were decided here, where the brief is silent.

- Nothing is random, so a plan always gives the same run.
- Marks are whole meters from 10 to 56, at least 2 m apart, in the boarding order. Moving one shunts
  any that are in its way, and reordering the athletes leaves the marks with the seats.
- Each athlete gets one jump, and a miss leaves their seat empty. Gaps are rounded up to a centimeter
  and speeds to 0.1 km/h, and the page shows the figures that were judged.
- Touching the lip of a wall costs speed. Hitting it hard overturns the sled, which then has no time.
- A run counts from the moment that it sets off, even if you skip it, change track or reload.
- The browser keeps 40 runs for each track: the newest ones, and always the best. Saved data that
  breaks a rule isn't read, and the page starts afresh.
- A link holds a plan and no time, so the friend's page works the time out for itself.

## The code

- site/src/rules has the rules and the physics, with no vars or views. run.stet works out a whole run
  from a plan, and the page plays that back.
- site/src/game.stet has the page's state, site/src/views its parts, and site/src/paint all that's
  drawn on the two canvases.
- A logbook keeps each run's plan and times, and works out its line again. So a change to the physics
  or to a track needs a new storage key for the logbooks, and new medal times.

The page uses Stet's look, icons, tabs, toasts, sortable list and data table. It leaves out three
parts that might have fitted. extra/zoomable isn't used because the chart always shows the whole track,
and a click on it starts a replay. widgets/dialog isn't used for the result, since the plan should stay
in reach while you read it. widgets/shortcuts isn't used because there's just one main command, whose
button keeps the focus from one run to the next.
