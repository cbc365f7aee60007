// Our way through the Cup, a heat at a time.
import storage
import widgets/dialog
import widgets/toasts
import ../rules/campaign { Heat, track_of }
import ../rules/course { Course }
import ../rules/cup { Cup }
import ../rules/entry { Entry }
import ../rules/medals { Medal }
import ../rules/standings { cup_medal, field_of, standings_of }
import ../rules/teams { Team, entrant_of }
import ../state/plans
import ../state/playback { Playback }
import ../state/setting { Ghost, PastRun, Setting }

live saved = storage.slot("cup", Cup(), on.outside_change: drop_lost_heat())
pub live is_unreadable = @saved.is_unreadable

live unfinished = playback.unfinished_at(:cup)

// The Cup, less a heat that's still on the ice.
pub live cup: Cup = if @unfinished is some(heat) {
  @saved.value.up_to(heat - 1)
} else {
  @saved.value
}

// The plan in hand is for the next heat, even while an earlier one is on show. Once the Cup is
// over, it's for the last that we ran.
pub live planned_heat: Heat = @cup.ours.next_heat() else @cup.ours.heats.size
pub live shown_heat: Heat = playback.number else @planned_heat

live planned_track = track_of(@planned_heat)
live shown_track = track_of(@shown_heat)
live course = Course(@shown_track)

pub live rivals = Team.all.map(entrant_of)
pub live standings = standings_of(field_of(@cup.ours, @rivals))

pub live best_medal: Medal? = if @cup.best() is some(total) {
  cup_medal(total, @rivals)
} else {
  none
}

pub live setting = Setting {
  noun: "heat",
  course: @course,
  ghost: @ghost,
  planned_track: @planned_track,
  tiredness: @cup.ours.up_to(@planned_heat - 1).tiredness(),
  past_runs: @past_runs,
  // The chart's two bold lines are always from the same heat.
  charted: @cup.ours.heats.get(@planned_heat - 1),
}

live past_runs = @cup.ours.heats.map(entry => PastRun { entry, track: track_of(entry.number) })

// The ghost is Alpine Express in the same heat.
live pacesetter = @rivals[Int(Team.alpine_express)]

live ghost = Ghost {
  name: @pacesetter.name(),
  run: @pacesetter.campaign.heats[@shown_heat - 1].run_on(@course),
}

// The newest saved Cup decides whether this heat is still to be run, whatever this tab shows.
pub fn push_off() {
  (heat, plan) = (copy @planned_heat, plans.plan_for(@planned_track))
  run = @saved.change(newest => newest.run_heat(heat, plan)) else return

  // A reload would undo a heat that wasn't saved, so it's taken back before anyone sees it.
  if @saved.has_failed {
    @saved.change(newest => newest = newest.up_to(heat - 1))
    toasts.show("Heat {heat} hasn't set off, since this browser couldn't save it.", kind: :warning)
    return
  }

  playback.play(Playback { venue: :cup, number: heat, run })
}

pub action offer_new_cup() {
  skip if running

  if @cup.is_under_way() or @unfinished is not none {
    is_agreed = await dialog.confirm(
      "Start a new Cup?",
      detail: "This one is under way, and its heats will be lost.",
      accept: "Start again",
      decline: "Keep this one",
      is_destructive: true,
    )
    if not is_agreed { return }
  }

  playback.return_to_start()
  @saved.change(newest => newest.start_again())
}

// Another tab may start a new Cup while a heat of the old one is on show here.
fn drop_lost_heat() {
  shown = playback.shown else return
  if shown.venue == :cup and not @saved.value.ours.heats.has(Entry.of(shown.number, shown.run)) {
    playback.return_to_start()
  }
}
