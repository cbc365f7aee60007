// Chooses between practice and the Cup. The views that they share read from here, and needn't know
// which it is.
import ./cup/heats
import ./practice/friend
import ./practice/practice
import ./rules/course { Course }
import ./rules/run { Run }
import ./state/plans
import ./state/playback { Playback }
import ./state/venue { Venue }

// A friend's link opens on its own track, wherever the player was.
var is_cup_chosen = friend.challenge is none and venue.was_in_cup

pub live venue: Venue = if @is_cup_chosen { :cup } else { :practice(practice.track) }
live setting = if @is_cup_chosen { heats.setting } else { practice.setting }

pub live noun = @setting.noun
pub live course = @setting.course
pub live ghost = @setting.ghost
pub live planned_track = @setting.planned_track
pub live tiredness = @setting.tiredness
pub live past_runs = @setting.past_runs
pub live charted = @setting.charted

pub live track = @course.track
pub live plan = plans.plan_for(@planned_track)

// Until the team pushes off, the picture shows the first frame of the run that they've planned.
pub live run = playback.shown?.run else Run(@course, @plan, legs: @tiredness)

pub fn choose_venue(choice: Venue) {
  if choice == @venue { return }
  playback.return_to_start()
  @is_cup_chosen = choice == :cup
  if choice is :practice(ice) { practice.begin_on(ice) }
  venue.remember(choice)
}

// Plays a past run again, from a distance down the track.
pub fn replay(number: Int, from: F64 = 0.0) {
  past = @past_runs.first_where(other => other.entry.number == number) else return
  again = past.entry.run_on(if past.track == @track { @course } else { Course(past.track) })
  playback.play(Playback { venue: @venue, number, run: again, is_replay: true }, from: from)
}
