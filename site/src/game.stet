// What the page knows, and every way in which it changes.
import router
import storage
import widgets/dialog
import widgets/toasts
import ./rules/campaign { Heat, track_of }
import ./rules/challenge { accept }
import ./rules/course { Course }
import ./rules/cup { Cup }
import ./rules/entry { Entry }
import ./rules/logbook { Logbook, best_of, most_runs }
import ./rules/medals { Medal }
import ./rules/plan { Plan, Seat }
import ./rules/records { Records, records_of }
import ./rules/run { Run }
import ./rules/standings { cup_medal, field_of, standings_of }
import ./rules/teams { Team, entrant_of }
import ./rules/timing { Seconds, Section }
import ./rules/tiredness { Tiredness, fresh }
import ./rules/tracks { Track }
import ./state/plans
import ./state/playback { Playback }
import ./state/venue { Venue }

// The run that the one on show is compared with. Another team's has no number.
pub data Ghost { name: Text, number: Int?, run: Run }

live books = storage.slot("logbooks", Map<Track, Logbook>())
live saved_cup = storage.slot("cup", Cup(), on.outside_change: drop_lost_heat())

live challenge = accept(router.query("challenge") else "")

// This doesn't follow the slots, so that another tab can't change the track in the middle of a run.
pub var venue: Venue = if @challenge is none and venue.was_in_cup {
  :cup
} else {
  :practice(@challenge?.track else venue.last_track)
}

// The number of a run that the player has chosen to compare with, in place of the best.
pub var pinned: Int? = none

pub live is_in_cup = @venue == :cup

// The Cup, less a heat that's still on the ice.
pub live cup: Cup = if @is_in_cup and @unfinished is some(number) {
  @saved_cup.value.up_to(number - 1)
} else {
  @saved_cup.value
}

// The plan in hand is for the next heat, even while an earlier one is on show. Once the Cup is
// over, it's for the last that we ran.
pub live planned_heat: Heat = @cup.ours.next_heat() else @cup.ours.heats.size

// The heat that's on show.
pub live heat: Heat? = if @is_in_cup { playback.number else @planned_heat } else { none }

pub live track = track_for(@heat)
pub live planned_track = track_for(@planned_heat)

fn track_for(number: Heat?) -> Track {
  if @venue is :practice(chosen) { chosen } else { track_of(number else panic("it's the Cup")) }
}

// How tired the athletes are for the plan in hand.
pub live tiredness: Tiredness = if @is_in_cup {
  @cup.ours.up_to(@planned_heat - 1).tiredness()
} else {
  fresh
}

pub live course = Course(@track)
pub live plan = plans.plan_for(@planned_track)

// Until the team pushes off, the picture shows the first frame of the run that they've planned.
pub live run = playback.shown?.run else Run(@course, @plan)

live unfinished = playback.unfinished_at(@venue)

// These are the runs that can be watched again: the track's logbook, or our heats in the Cup.
pub live entries: List<Entry> = if @is_in_cup { @cup.ours.heats } else { entries_on(@track) }
pub live noun: Text = if @is_in_cup { "heat" } else { "run" }
pub live best: Entry? = if @is_in_cup { none } else { best_of(@entries) }

// These come from the same entries as the best run, and so leave out a run that's on the ice.
pub live records: Records? = if @is_in_cup {
  none
} else {
  @books.value.get(@track)?.records(except: @unfinished)
}

pub fn records_held_by(number: Int) -> List<Section> { @records?.held_by(number) else [] }

pub fn entries_on(ice: Track) -> List<Entry> {
  book = @books.value.get(ice) else return []
  book.entries_except(if @venue == :practice(ice) { @unfinished } else { none })
}

pub fn best_time_on(ice: Track) -> Seconds? { best_of(entries_on(ice))?.time() }

// Those of the entries that were run on the track that's on show.
pub live entries_here = @entries.filter(entry => not @is_in_cup or track_of(entry.number) == @track)

pub live rivals = Team.all.map(entrant_of)
pub live standings = standings_of(field_of(@cup.ours, @rivals))

pub live best_cup_medal: Medal? = if @cup.best() is some(total) {
  cup_medal(total, @rivals)
} else {
  none
}

// In the Cup, the ghost is Alpine Express in the same heat.
fn pacesetter(number: Heat) -> Ghost {
  alpine = @rivals[Int(Team.alpine_express)]
  Ghost {
    name: alpine.name(),
    number: none,
    run: alpine.campaign.heats[number - 1].run_on(@course),
  }
}

// In practice, it's the pinned run, or else a friend's, or else the best other run, or else the
// latest.
live others = @entries.filter(entry => entry.number != playback.number)
live pinned_entry = @others.first_where(entry => entry.number == @pinned)

pub live friend: Ghost? = if @challenge is some(challenge)
    and @venue == :practice(challenge.track) {
  Ghost { name: "your friend", number: none, run: Run(@course, challenge.plan) }
} else {
  none
}

pub live ghost: Ghost? = if @heat is some(number) {
  pacesetter(number)
} else {
  @pinned_entry.map(as_ghost) else @friend else (best_of(@others) else @others.last()).map(as_ghost)
}

fn as_ghost(entry: Entry) -> Ghost {
  Ghost { name: "run {entry.number}", number: entry.number, run: entry.run_on(@course) }
}

task warn_of_damaged_link {
  if router.query("challenge") is not none and @challenge is none {
    toasts.show("That challenge link is damaged, so there's no friend to race.", kind: :warning)
  }
}

task warn_of_unreadable_runs {
  run while @books.is_unreadable

  warn_of_loss("Your saved runs couldn't be read, so the logbooks start afresh.")
}

task warn_of_unreadable_plans {
  run while plans.is_unreadable

  warn_of_loss("Your saved plans couldn't be read, so they start afresh.")
}

task warn_of_unreadable_cup {
  run while @saved_cup.is_unreadable

  warn_of_loss("Your saved Cup couldn't be read, so it starts afresh, with no best total.")
}

// This stays until it's dismissed, since it may come while the player is in another tab.
fn warn_of_loss(message: Str) { toasts.show(message, kind: :warning, duration: 0s) }

pub fn choose_venue(choice: Venue) {
  if choice == @venue { return }
  playback.return_to_start()
  @venue = choice
  @pinned = none
  venue.remember(@venue)
}

pub fn toggle_pin(number: Int) {
  @pinned = if @pinned == number { none } else { number }
}

pub fn drop_challenge() {
  venue.remember(@venue)
  router.replace("?")
}

pub fn push_off() {
  if playback.phase == :racing { return }
  if @is_in_cup { start_heat() } else { start_practice() }
}

// The newest saved Cup decides whether this heat is still to be run, whatever this tab shows.
fn start_heat() {
  (number, chosen) = (copy @planned_heat, copy @plan)
  started = @saved_cup.change(saved => saved.run_heat(number, chosen)) else return

  // A reload would undo a heat that wasn't saved, so it's taken back before anyone sees it.
  if @saved_cup.has_failed {
    @saved_cup.change(saved => saved = saved.up_to(number - 1))
    toasts.show(
      "Heat {number} hasn't set off, since this browser couldn't save it.",
      kind: :warning,
    )
    return
  }

  playback.play(Playback { venue: @venue, number, run: started })
}

pub action offer_new_cup() {
  skip if running

  if @cup.is_under_way() or @unfinished is not none {
    is_agreed = await dialog.confirm(
      "Start a new Cup?",
      detail: "This one is under way, and its heats will be lost.",
      accept: "Start again",
      decline: "Keep this one",
      is_destructive: true,
    )
    if not is_agreed { return }
  }

  playback.return_to_start()
  @saved_cup.change(saved => saved.start_again())
}

// Another tab may start a new Cup while a heat of the old one is on show here.
fn drop_lost_heat() {
  if not @is_in_cup { return }
  shown = playback.shown else return
  if not @saved_cup.value.ours.heats.has(Entry.of(shown.number, shown.run)) {
    playback.return_to_start()
  }
}

fn start_practice() {
  (started, chosen) = (Run(@course, @plan), copy @pinned)
  number = @books.change(saved => {
    edit book = saved.get_or_insert(started.track, Logbook())
    if book.runs_made < most_runs { book.record(started, chosen: chosen) } else { most_runs + 1 }
  })

  // Only an edited count gets this far. Saving a higher one would make every logbook unreadable.
  if number > most_runs {
    toasts.show("This run won't be kept, since the logbook can't count any higher.", kind: :warning)
  }

  playback.play(Playback { venue: @venue, number, run: started })
}

// Plays a recorded run again, from a distance down the track.
pub fn replay(number: Int, from: F64 = 0.0) {
  entry = @entries.first_where(other => other.number == number) else return
  again = entry.run_on(Course(track_for(Heat.of(number))))
  playback.play(Playback { venue: @venue, number, run: again, is_replay: true }, from: from)
}
