# The Driverless Bobsled

This team has four strong pushers and nobody who can drive. You plan the start, and then watch the
sled swing down the banked ice by itself.

It's a web page written in Stet, and drawn on a 2D canvas. Stet's pages are experimental, and this
one has only been tried in Chromium.

    stet run --watch    # serves it at http://127.0.0.1:8080
    stet prove          # proves the rules
    stet test           # runs the tests, which need Node 22.15 or later and Chromium
    stet release        # writes the site to site/dist

## How to play

1. Set the **opening angle**. A groove holds the sled to it for the first 12 m.
2. Drag the athletes into their **boarding order**. The first in sits in front. Weight in the nose
   calms the swing but plows the ice, and weight in the tail glides but keeps swinging.
3. Set **how far each one runs**. Later jumps add speed, but the sled may get away.
4. **Push off.** Your splits and your line are compared with your best run, whose gold ghost races
   beside you. The bars on each athlete's card show how near their limits the last jump was.

Each of the three tracks has medal times and a logbook, from which you can watch a run again, compare
with it, or take up its plan. **Challenge a friend** copies a link to your best run.

## Section records

Each track has a **record** for Start, Upper, Middle and Lower: the best split there in any practice run
whose time stands. A tie stays with the earlier run. The **dream time** is the sum of the four.

- **Above the logbook** are the records, the runs that set them, and how far the dream time is under the
  best time. The logbook marks each split that holds a record, and a result card names those that its
  run holds now. A new run changes none of this until it's over.
- **Records last.** They survive a reload, and stay when their run drops out of a full logbook. The runs
  in a logbook that was saved before there were records count too.
- **The dream time is only something to aim for.** It wins no medal, and isn't the best time, a ghost or
  a link. Cup heats and a friend's run set no records, and the Cup shows none.

## The Cup

All of the above is practice. **The Cup** is six heats against five rival teams: two on Cowbell Meadow,
two on Sunset Gorge and two on Aurora Glacier. Each heat uses the plan in hand for its track. Between
heats you can change that plan, or leave to practice and come back.

- **A heat counts from the moment that it sets off.** One with no time puts the team out, and the rivals
  finish without us.
- **Athletes tire.** Everyone starts fresh, and after each heat gains a point for each meter of their
  mark beyond 20. After heats 2 and 4, once those are added, the points are halved, rounding down. Each
  point takes 0.1 km/h off the speed that they run at, and off the speed that they can catch.
- **The coach** says to run further only after heats 1, 3 and 5. The extra meter has to be faster in that
  heat, and also in the next, where the plan must stand both with it and without it, on the points that the
  athletes will then have. A heat that's watched again gets the advice that it had.
- **The rivals** have our athletes' figures and fixed plans, and tire and go out as we do. Our ghost,
  splits and line are compared with Alpine Express's in the same heat.
- **The standings** show a heat once ours is over. The lowest total leads, and equal totals share a
  place. Teams that are out come last, latest exit first, with no place or total. Final places 1 to 3
  win gold, silver and bronze.
- **The page keeps** the Cup, whose heats can be watched again, and the lowest six-heat total with its
  medal. You can start a new Cup at any time, and are asked first if one is under way.
- **Practice always has fresh athletes.** Heats never enter a logbook, win a track's medal or become a
  challenge link.

## The rules

Each rule below must always hold. The tables say which part of it is proved, and which is only tested.
Some gaps are shared by all of them:

- **The page is only tested.** The proofs cover the rules in site/src/rules. They don't show that the page
  gives those rules the right values, shows their answers, or saves them and reads them back. Nor do they
  show that nothing panics or hangs.
- **Saved figures are believed if they keep the rules.** Nothing shows that a saved run's plan really gives
  its jumps and splits, or that a saved record was really set by a run that has since left the logbook.
- **The browser can lose a save.** If two tabs push off within a few milliseconds of each other, one run or
  heat may replace the other. A browser that's killed outright may lose its last minute of saves.

### A run

| Rule | Proved | Only tested |
|-|-|-|
| An athlete boards only if the sled is within reach and slow enough to catch. | Each athlete jumps in the fiftieth of a second in which they reach their mark. A jump succeeds exactly when their gap and the sled's speed at that moment are both within their limits. Both figures are rounded up, which neither lets anyone in nor keeps anyone out. Neither is negative in any jump that's recorded. | How the gap and the speed build up, and that neither is negative before it's rounded. |
| Missing athletes add no weight. | At every step of the race, the sled slides with its own weight plus that of those aboard, and with their balance. A jump that misses leaves the sled's place and motion as they were. | What that weight and balance do to the ride, how a landing rocks the sled, and that the push is that of those who are still running. |
| A time stands only with all four aboard. | A run has a time exactly when all four seats are taken and it has all four splits. Each of the four athletes is then aboard, by a jump within their limits. A sled gets a split exactly when it reaches that gate upright. A run that overturns has no time, and without a time there's no medal. | Where the gates stand, how hard a blow overturns the sled, and that every run ends in a finish or a crash. |
| The splits add up exactly, in hundredths of a second. | Each split is a positive whole number of hundredths, and they add up to the time. | That the clock is read at the right instant at each gate. |

These are proved too.

- A plan has each athlete once, and its marks are in range, in order and at least 2 m apart. Moving a
  mark shunts the others no further than it must, and moving an athlete keeps the rest in order.
- The balance that's worked out for a boarding order is the sled's balance once all four are in.
- A time wins the best medal whose target it meets. The next medal to aim for is the easiest that it misses.
- The best run is the fastest one whose time stands, and a tie goes to the earlier run.
- A logbook with room drops nothing. A full one drops just one run, the oldest that's neither the
  best so far nor the one that you've chosen to compare with.

### The Cup's heats and standings

| Rule | Proved | Only tested |
|-|-|-|
| A team's total is exactly the sum of its heats, in hundredths, and stands only if all four were aboard in every one. | A team has a total exactly when each of its heats has a time, and it's their sum. All four athletes were then aboard in each. No heat follows one with no time. | How a total is written in minutes and seconds. |
| Each heat is run once. No skip, reload or second tab can undo it or run it again. | A heat is run exactly when it's the next one, and leaves the earlier ones as they were. Each heat's points are added once. | All that concerns a skip, a reload or a second tab: the page adds a heat to the newest saved Cup as it sets off, and takes it back only if that save fails. Also that it asks before it clears a Cup that's under way. |
| In a heat, nobody boards beyond their tired limits, and tiredness never touches practice. | Heat 1 is run fresh, and each later one with the points that the heat before left. A jump succeeds exactly when it's within reach and no faster than that athlete's tired limit. Every run in a logbook was made by fresh athletes. | What tiredness does to the running speed and the push, and that practice's cards, ghosts and replays are fresh. |

These are proved too.

- The standings have each team once, lowest total first, and then those who are out, latest exit first.
  A team's place is one more than the number of lower totals, and its gap is to the lowest.
- The standings count the rivals' heats only as far as ours, or to the end if we're out. Hiding the heat
  that's on the ice is only tested.
- A six-heat total wins gold if no rival's is lower, silver if one is, and bronze if two are.
- The best total is the lower of this Cup's, if six heats stand, and the best before it. Running a heat or
  starting a new Cup never makes it worse. That the earlier best is kept when a heat is hidden or taken
  back is only tested.

### Records and the dream time

| Rule | Proved | Only tested |
|-|-|-|
| A record is the best split of any run whose time stands, and a tie stays with the earlier run. | Each record is the best such split in the logbook, unless one kept from a dropped run beats it. It changes hands exactly when a new run's time stands and its split is faster, or is the first. Leaving that run out gives the records as they were. | That the page leaves out a run that's still on the ice, and that Cup heats and a friend's run set no records. |
| A record never gets slower, however many runs follow. | Adding a run to a logbook loses no record and makes none slower, whichever run is dropped. | That a logbook from before there were records is still read. |
| The dream time is exactly the sum of the four records, in hundredths, and is never slower than the best time. | It's their sum, and no run in the logbook has a faster time. | How far it's said to be under the best time. |

The version of the page from before records doesn't keep them. If it saves a run, as after a rollback, every
track loses the records of runs that have already left its logbook, with no warning.

### Plans, advice and saves

| Rule | Proved | Only tested |
|-|-|-|
| Your plan changes only when you mean to change it, and only on the track that you were planning. | Nothing. | Swipes that scroll, double clicks and taps, and drags that outlast a track. Touch is emulated, and hasn't been tried on a real phone. |
| If you add the meter that the coach advises, your next run or heat stands, and is faster than it would have been. | Nothing. | The advice is taken in generated runs and Cups. A heat's advice is for the heat that follows it, even if it's watched later. |
| Whatever is saved, Push off never breaks the page. | No count, gap, speed or run's time that the page records is outside the limits below. | That a save outside them is refused, and that extreme figures cause no panic. |

A save is damaged if a track's count of runs is over **1,000,000,000**, a gap is outside 0 to 999.99 m, a speed
is outside 0 to 999.9 km/h, or a run, a heat or a record takes over an hour. Once a count is at that limit, which
takes an edit by hand, that track's runs still set off, but aren't kept and set no records. The page says so.

### Everything else

Some things are checked as the page runs. Saved data is checked against the rules when it's read. A
link's plan is run when it's opened, and refused unless its time stands. Each gate's reading is checked
to be later than the last and within the hour, and each athlete to jump just once.

The rest is only tested: the physics, that gold can be won on every track, writing and reading
links, choosing the run to beat, the coach's advice, each heat's track and the rivals' plans.
Generated plans are compared, step by step, with a plain model of a run, which shares the forces on the
sled with the real code. Generated Cups are compared with a plain account of the points and the total.
The records of generated logbooks are compared with a plain list of every run that was made.
Tests check when each sound is due, but nobody has listened to them.

### Decisions

These were decided here, where the spec and the tickets are silent.

- Nothing is random, so the same plan and points always give the same run, and the rivals take the same
  times in every Cup.
- Marks are whole meters from 10 to 56, at least 2 m apart, in the boarding order. Moving one shunts
  any that are in its way, and reordering the athletes leaves the marks with the seats.
- A swipe that scrolls the page leaves the plan and any result card alone. A finger sets a slider once it's
  clearly dragging sideways, or else when it's lifted. An athlete's handle drags, and doesn't scroll.
- If the first half of a double click or tap moves its control away, as Watch, Use plan and the chart do,
  the second half does nothing. That's a press in about the same place within half a second, or one that
  the browser counts as a double click.
- Each athlete gets one jump, and a miss leaves their seat empty. Gaps are rounded up to a centimeter
  and speeds to 0.1 km/h, and the page shows the figures that were judged.
- Touching the lip of a wall costs speed. Hitting it hard overturns the sled, which then has no time.
- A run counts from the moment that it sets off, even if you skip it, change track or reload.
- The browser keeps 40 runs for each track: the newest ones, the best, and the one that you're
  comparing with in this tab. A best that has just been beaten stays until the next run, so that its
  ghost is there to race.
- Saved data that breaks a rule isn't read, and the page says so and starts afresh. Records are saved with
  the logbooks, so they start afresh when those do.
- A record is boxed and bold in the logbook, and a screen reader hears "(record)" after it.
- A new run is kept out of the records only in the tab that's watching it, and only while it's in the
  logbook. Another tab's runs count at once, as they do for the best time.
- The coach says to run further only if one more meter is allowed and gives a faster time.
- The scoreboard says so when the run that it compares with had no time.
- A link holds a plan and no time, so the friend's page works the time out for itself.
- Practice and the Cup share each track's plan. Once a heat is over, the planner and its cards are for the
  next one, while the bars show the last heat's jumps against the limits that it had.
- When the planner moves on to another track, a slider or an athlete that's being held is let go. What the
  slider had already set stays with the old track, and the athlete isn't moved.
- A heat's result leads to the next heat's start, and never straight to Push off. A held Enter presses
  that button just once in the Cup.
- A heat is hidden only in the tab that's watching it. Reloading, leaving or watching another heat ends
  the wait, and a second tab shows it at once.
- Nobody has a place before heat 1. Among teams that are level, ours is listed first.
- A Cup is under way from the moment that heat 1 sets off until its last heat is over. A six-heat total
  is kept as the best even if it won no medal.

The owner has settled these.

- A run with no time sets no section record, so a quick split in one is listed, but unmarked.
- If any saved run can't be read, all three logbooks start afresh, with a warning. The old text is kept
  in the browser as `logbooks.unread`, but the page can't bring it back.
- Saved runs aren't checked by running them again, so a time that's edited by hand is believed if it
  still adds up.
- If the sled overturns in the same fiftieth of a second as it passes a gate, that split is lost.
- An athlete's push fades out at twice their reach, so they can push a sled that they can't board.
- Use plan has no undo.
- A heat that the browser can't save doesn't set off, and the page says why, since a reload would undo
  it. So the Cup can't be played while storage is full or blocked, though practice can.
- A damaged Cup costs the best total too. They're saved together, so both start afresh, with a warning.

## The code

- site/src/rules has the rules and the physics, with no vars or views. run.stet works out a whole run
  from a plan, and the page plays that back. campaign.stet takes any team through the Cup, and
  standings.stet ranks them. records.stet works out a track's records from the runs in its logbook, which
  saves only the records among the runs that it has dropped.
- site/src/game.stet has the page's state, site/src/views its parts, and site/src/paint all that's
  drawn on the two canvases.
- A logbook or a Cup keeps each run's plan, points and times, and works out its line again. The rivals'
  heats aren't saved at all. So a change to the physics or to a track needs new storage keys for the
  logbooks and the Cup, and new medal times. A test replays seven saved runs, from
  site/src/rules/golden, to notice such a change.

The page uses Stet's look, icons, tabs, toasts, dialog, sortable list and data table. It leaves out
three parts where they might have fitted. extra/zoomable isn't used because the chart always shows the
whole track, and a click on it starts a replay. widgets/dialog isn't used for the result or the podium,
since the plan and the standings should stay in reach. widgets/shortcuts isn't used because there's just
one main command, whose button keeps the focus from one run to the next.
