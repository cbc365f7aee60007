// What practice puts in each place that the shared views leave for it.
import icons { Icon }
import ../rules/entry { Entry }
import ../state/plans
import ../state/playback
import ../views/main_button { MainButton }
import ../views/part { Part }
import ../views/play_button { show_picture }
import ./practice
import ./records { SectionRecords }
import ./run_cards { RunBriefing, RunResult }
import ./sharing { ChallengeButton }

pub view PracticePart(part: Part) {
  match part {
    :briefing => <RunBriefing/>
    :result => <RunResult/>
    :buttons => <Buttons/>
    :below_chart => <SectionRecords/>
    :history_heading => <HistoryHeading/>
    :run_actions(entry) => <RunActions entry={entry}/>
    :cover | :plan_heading | :athlete_note(_) | :plan_note | :above_chart => {}
  }
}

view Buttons() {
  if playback.phase == :over {
    <button class="glass" on.click={playback.return_to_start()}>"Back to the start"</button>
  }
  <MainButton label="Push off" on.press={practice.push_off()}/>
}

view HistoryHeading() {
  <h2>"Runs on {practice.track.label}"</h2>
  <ChallengeButton/>
}

view RunActions(entry: Entry) {
  <button
    class="ghost small"
    aria-label="Compare with run {entry.number}"
    aria-pressed={practice.pinned == entry.number}
    on.click={practice.toggle_pin(entry.number)}
  >
    <Icon name={icons.ghost}/>"Compare"
  </button>

  // Taking up a plan twice is the same as once, so this needn't be a PlayButton.
  <button
    class="ghost small"
    aria-label="Use the plan of run {entry.number}"
    on.click={
      plans.adopt(practice.track, entry.plan)
      show_picture()
    }
  >
    <Icon name={icons.undo_2}/>"Use plan"
  </button>
}
