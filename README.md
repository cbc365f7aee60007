# The Driverless Bobsled

This bobsled team has four strong pushers and nobody who can drive. You plan the start, and then watch
the sled swing down the banked ice by itself. Late jumps add speed, but may leave someone behind, so the
game is to find the boldest plan that still gets all four aboard. You can practice on three tracks for
medals and records, or race five other teams over the six heats of the Cup.

The game is a web page with no server. It's written in Stet, and drawn on a 2D canvas.

## Play a first run

Run this command from the top of the project, and open http://127.0.0.1:8080. It needs Node 22.15 or later.

    stet run --watch

1. The page opens on Cowbell Meadow with a timid plan. The **opening angle** is straight, and the **boarding
   order** is Bruno, Ingrid, Kofi, Pip. Their **marks**, which say how far each runs before jumping in, are
   14, 18, 22 and 26 m.
2. Press **Push off**, and watch the run or press **Skip to the finish**. The card says "Your best: 24.01".
3. Set the athletes' sliders to 22, 26, 30 and 34 m, and push off again. Your first run races beside you as a
   gold **ghost**. The card says "Your best: 22.96", and "1.05 faster than run 1. Gold is 0.01 away."

The **logbook** at the foot of the page now has both runs, with a **split** for each section of the track.

| Run | Time | Start | Upper | Middle | Lower |
|-|-|-|-|-|-|
| 2 | 22.96 | 6.75 | 6.72 | 5.11 | 4.38 |
| 1 | 24.01 | 7.18 | 7.12 | 5.25 | 4.46 |

## The rules

### The plan

- A groove holds the sled to its opening angle for the first 12 m.
- You drag the athletes into their boarding order, and the first in sits in front. Weight in the nose calms
  the swing but plows the ice, and weight in the tail glides but keeps swinging.
- Marks are whole meters from 10 to 56, at least 2 m apart, in the boarding order. Moving one shunts any that
  are in its way, and reordering the athletes leaves the marks with the seats.
- Each track has one plan, which practice and the Cup share. A run that's under way keeps the plan that it
  set off with.

### A run

- Each athlete gets one jump, and boards only if the sled is within their reach and slow enough to catch.
  Gaps are rounded up to a centimeter and speeds to 0.1 km/h. The bars on each athlete's card show the last
  run's figures as they were judged, against the limits that applied then.
- An athlete who misses leaves their seat empty, and adds no weight.
- An athlete's push fades out at twice their reach, so they can push a sled that they can't board.
- Touching the lip of a wall costs speed, and hitting it hard overturns the sled. If that happens in the same
  fiftieth of a second as the sled passes a gate, that split is lost.
- A time stands only if the sled finishes with all four aboard. Its four splits add up to it exactly, in
  hundredths of a second.
- Nothing is random, so the same plan with equally tired athletes always gives the same run.
- A run counts from the moment that it sets off, even if you skip it, change track or reload. The tab that's
  watching it keeps it out of the list, the records and the standings until it's over. Reloading, leaving or
  watching another run ends that wait, and any other tab shows the run at once.

### Practice

- Practice always has fresh athletes. A time wins the best of its track's three medals whose target it meets.
- Your best run is the fastest whose time stands, and a tie goes to the earlier run.
- Each track's logbook keeps 40 runs: the newest ones, the best, and the one that you're comparing with in
  this tab. A best that has just been beaten stays until the next run, so that its ghost is there to race.
- From the logbook you can **Watch** a run again, **Compare** with it, or take up its plan with **Use plan**,
  which has no undo. A click on the chart watches a run from that point.
- Your splits and your line are compared with the ghost's. The ghost is the run that you chose with Compare,
  or else a friend's, or else your best other run, or else your latest. Your choice lasts until you leave the
  track. The scoreboard says so if the ghost had no time.
- **Challenge a friend** copies a link to your best run. It holds a plan and no time, so the friend's page
  runs the plan itself, and refuses the link unless its time stands.

### Records

- Each track has a record for each section, which is the best split there in any of your practice runs whose
  time stands. A tie stays with the earlier run. A quick split in a run with no time is listed, but unmarked.
- A record never gets slower. It survives a reload, and stays when its run drops out of a full logbook. The
  runs in a logbook that was saved before there were records count too.
- The **dream time** is the sum of the four records, and is never slower than the best time. It's only
  something to aim for, so it wins no medal, and isn't a best time, a ghost or a link.
- Above the logbook are the records, the runs that set them, and how far the dream time is under the best.
  In the logbook a record is boxed and bold, and a screen reader hears "(record)" after it. A result card
  names the records that its run holds now.

### The Cup

- The Cup has two heats on Cowbell Meadow, two on Sunset Gorge and two on Aurora Glacier. Between heats you
  can change the plan, or leave to practice and come back.
- Each heat is run once, and no skip, reload or second tab can undo it or run it again. So a heat's result
  leads to the next heat's start, and never straight to Push off.
- A team's total is exactly the sum of its heats. A heat with no time puts the team out, and if that's us,
  the rivals finish without us.
- Athletes start fresh, and after each heat gain a point for each meter of their mark beyond 20. After heats
  2 and 4, once those are added, the points are halved, rounding down. Each point takes 0.1 km/h off the speed
  that they run at, and off the speed that they can catch.
- Once a heat is over, the planner is for the next one, even while you watch an earlier heat again.
- The rivals have our athletes' figures, and tire and go out as we do. Their plans are fixed, so they take
  the same times in every Cup. Our ghost is Alpine Express in the same heat.
- The standings show a heat once ours is over, and nobody has a place before heat 1. The lowest total leads.
  Equal totals share a place, with our team listed first. Teams that are out come last, latest exit first,
  with no place or total. Final places 1 to 3 win gold, silver and bronze.
- The page keeps the current Cup, and the lowest six-heat total with its medal. That total is kept even if it
  won no medal.
- You can start a new Cup at any time. You're asked first if one is under way, which it is from the moment
  that heat 1 sets off until its last heat is over.
- A heat never enters a logbook, wins a track's medal, sets a record or becomes a challenge link, and the Cup
  shows no records.

### The coach

- The coach says to run further only if one more meter is allowed, stands, and gives a faster time.
- In the Cup, that advice comes only after heats 1, 3 and 5. The meter has to be faster in that heat and in
  the next, where the plan must stand both with it and without it, on the points that the athletes will then
  have. A heat that's watched again gets the advice that it had, which was for the heat that followed it.

### The controls

Your plan changes only when you mean to change it, and only on the track that you were planning.

- A swipe that scrolls the page leaves the plan and any result card alone. A finger sets a slider once it's
  clearly dragging sideways, or else when it's lifted. An athlete's handle drags, and doesn't scroll.
- If the first half of a double click or tap moves its control away, the second half does nothing. That's a
  press in about the same place within half a second, or one that the browser counts as a double click.
- A double click on Watch, the chart or the main button counts once, and so does a held Enter.
- When the planner moves on to another track, a slider or an athlete that's being held is let go. What the
  slider had already set stays with the old track, and the athlete isn't moved.

### Saves

The browser keeps the plans, the logbooks and the Cup. Whatever is saved, Push off never breaks the page.

- A save is damaged if it breaks a rule. It's also damaged if a track's count of runs is over 1,000,000,000, a
  gap is outside 0 to 999.99 m, a speed is outside 0 to 999.9 km/h, or a run, a heat or a record takes over an
  hour.
- The page warns of a damaged save, and starts that save afresh. One damaged run costs all three logbooks and
  their records, and a damaged Cup costs the best total too. The browser keeps the old text under a key such
  as `logbooks.unread`, but the page can't bring it back.
- Once a track's count of runs is at its limit, which takes an edit by hand, its runs still set off, but
  aren't kept and set no records. The page says so.
- A heat that the browser can't save doesn't set off, since a reload would undo it, and the page says why. So
  the Cup can't be played while storage is full or blocked, though practice can.

## What is proved, and what is only tested

    stet prove    # proves the claims
    stet test     # runs the tests, which need Chromium

The proofs cover the rules in site/src/rules. **The page is only tested.** No proof shows that it gives those
rules the right values, shows their answers, or saves them and reads them back. Nor does any show that nothing
panics or hangs.

| Subject | Proved | Only tested |
|-|-|-|
| The plan | A plan has each athlete once, and its marks are in range, in order and 2 m apart or more. Moving a mark shunts the others no further than it must, and moving an athlete keeps the rest in order. The balance that's worked out for an order is the sled's once all four are in. | The controls are only tested, with swipes, double presses and drags that outlast a track. |
| Boarding | Each athlete jumps in the fiftieth of a second in which they reach their mark. A jump succeeds exactly when its gap and speed are both within that athlete's limits, however tired they are. Both figures are rounded up, which neither lets anyone in nor keeps anyone out. | Tests cover how the gap and the speed build up, and that neither is negative before it's rounded. |
| Weight | At every step of the race, the sled slides with the weight and balance of itself and those aboard. A miss leaves its place and motion as they were. | Tests cover what weight and balance do to the ride, how a landing rocks the sled, and that the push is that of those who are still running. |
| Times | A run has a time exactly when it has all four athletes aboard and all four splits. Each split is a positive whole number of hundredths, and they add up to the time. A sled gets a split exactly when it reaches that gate upright, and one that overturns has no time. | Tests cover where the gates stand, the instant at which the clock is read, how hard a blow overturns the sled, and that every run ends in a finish or a crash. |
| Medals | A time wins the best medal whose target it meets, and a run with no time wins none. The next medal to aim for is the easiest that it misses. | A test wins gold on every track. |
| The logbook | Every run in it was made by fresh athletes. The best is the fastest whose time stands, or the earlier of a tie. A logbook with room drops nothing. A full one drops just the oldest run that's neither the best so far nor the one chosen for comparing. | Tests cover the choice of ghost, writing and reading links, and that practice's cards, ghosts and replays are fresh. |
| Records | Each record is the best split in the logbook whose time stands, unless one kept from a dropped run beats it. It changes hands exactly when a new run's time stands and its split is faster, or is the first, so it's never lost and never gets slower. Leaving that run out gives the records as they were. The dream time is their sum, and no run in the logbook is faster. | Tests cover that the page leaves out a run that's on the ice, that heats and a friend's run set no records, that an older logbook is still read, and how far the dream time is said to be under the best. |
| Heats | A heat is run exactly when it's the next one, and leaves the earlier ones as they were. Heat 1 is run fresh, and each later one with the points that the one before left. No heat follows one with no time. A team has a total exactly when each of its heats has a time, and it's their sum. | Tests cover skips, reloads, second tabs, failed saves and the question before a new Cup. They also cover each heat's track, the rivals' plans, and what tiredness does to the running speed and the push. |
| The standings | They have each team once, lowest total first, and then those who are out, latest exit first. A team's place is one more than the number of lower totals, and its gap is to the lowest. The rivals' heats count only as far as ours, or to the end if we're out. A six-heat total wins gold if no rival's is lower, silver if one is, and bronze if two are. | Tests cover hiding the heat that's on the ice, and how a total is written in minutes and seconds. |
| The best total | It's the lower of this Cup's, if six heats stand, and the best before it. Running a heat or starting a new Cup never makes it worse. | Tests cover that the earlier best is kept when a heat is hidden or taken back. |
| The coach | Nothing about the coach is proved. | The advice is taken in generated runs and Cups, where it has to stand and be faster. |
| Saves | No count, gap, speed or run's time that the page records is outside a save's limits. | Tests cover that a save outside them is refused, and that extreme figures cause no panic. |

Some rules are checked as the page runs. A save is checked when it's read, and a link's plan when it's opened.
Each gate's reading is checked to be later than the last and within the hour, and each athlete to jump just once.

The physics is only tested. Generated plans are compared, step by step, with a plain model of a run, which
shares the forces on the sled with the real code. Generated Cups are compared with a plain account of the points
and the total, and generated logbooks with a plain list of every run that was made.

### Known limits

- Stet's pages are experimental, and this one has only been tried in Chromium. Touch was emulated, and hasn't
  been tried on a real phone. Tests check when each sound is due, but nobody has listened to them.
- Saved figures are believed if they keep the rules. A saved run isn't run again to check it, so a time that's
  edited by hand is believed if it still adds up. A record whose run has left the logbook has nothing to be
  checked against.
- If two tabs push off within a few milliseconds of each other, one run or heat may replace the other. A browser
  that's killed outright may lose its last minute of saves.
- If a tab's save fails and another tab then saves, the first may neither save again nor show the other's runs
  and heats. A reload mends that, but loses the runs that weren't saved.
- If the version of the page from before records saves a run, as after a rollback, every track loses the records
  of runs that have already left its logbook, with no warning.
- A full logbook drops a run as the new one sets off, so a row with a marked record can vanish while the sled is
  still on the ice. The record itself stays.
- A run that's on the ice is kept out of the records only while it's in the logbook, from which another tab's
  runs could drop it.
- Push off takes the place of a button such as "On to heat 2", so a slow double tap on that, with about a third
  of a second or more between the taps, runs the heat.
- With forced colors, the chart's key is the same for every run, and the bars on the athletes' cards vanish,
  though their figures can still be read.

## The code

The code is in site/src. `stet release` writes the finished site to site/dist.

| Where | What's there |
|-|-|
| rules/ | This has the rules and the physics, with no vars or views. run.stet works out a whole run from a plan, and entry.stet has what's kept of it. logbook.stet and records.stet are for practice, and campaign.stet, cup.stet, teams.stet and standings.stet for the Cup. |
| state/ | This has what practice and the Cup both use: the playback, the plans and the last venue. A venue is a practice track or the Cup. |
| practice/ | practice.stet pushes off and chooses the ghost, logbooks.stet saves the runs, and friend.stet reads a link. The rest are practice's own views. |
| cup/ | heats.stet runs and saves the heats. The rest are the Cup's own views. |
| views/ | These are the views that practice and the Cup share, such as the stage, the planner, the chart and the list of runs. |
| paint/ | This draws on the two canvases. |
| game.stet | This chooses between practice and the Cup. |
| app.stet | This lays out the page. Beside it, warnings.stet reports damaged saves and links, coach.stet and words.stet write sentences and figures, and cues.stet times the sounds. |

Neither practice/ nor cup/ imports the other. Each gives the shared views a `Setting` (state/setting.stet), with
the track, the ghost and the past runs to show. Each also fills the places that those views leave for it, which
views/part.stet lists, from practice_parts.stet or cup_parts.stet.

A file's tests and styles are beside it, under the same name, and site/style.css has the shared colors and the
panel. saves.tests has the page's tests of damaged and failed saves. The page tests share helpers.tests, and all
the tests share the plans in rules/samples.tests.

Read these before you make a change.

- **A new button** is already safe from a double press that strays onto it. If pressing it twice would do harm,
  see views/double_press.stet.
- **A change to the physics or to a track** needs new storage keys for the logbooks and the Cup, and new medal
  times. A save has each run's plan, points and times, and its line is worked out again, while the rivals' heats
  aren't saved at all. A test replays seven saved runs, from rules/golden, to notice such a change.
- **The spec functions and the plain models,** such as rules/ride.tests, repeat the rules on purpose. Keep them
  separate from the code that they check.

The page uses Stet's look, icons, tabs, toasts, dialog, sortable list and data table. It leaves out three parts
where they might have fitted. extra/zoomable isn't used because the chart always shows the whole track, and a
click on it starts a replay. widgets/dialog isn't used for the result or the podium, since the plan and the
standings should stay in reach. widgets/shortcuts isn't used because there's just one main command, whose button
keeps the focus from one run to the next.
