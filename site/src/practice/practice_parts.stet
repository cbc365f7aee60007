// What practice puts in each place that the shared views leave for it.
import ../state/playback
import ../views/main_button { MainButton }
import ../views/part { Part }
import ./practice
import ./records { SectionRecords }
import ./run_cards { RunBriefing, RunResult }

pub view PracticePart(part: Part) {
  match part {
    :briefing => <RunBriefing/>
    :result => <RunResult/>
    :buttons => <Buttons/>
    :below_chart => <SectionRecords/>
    :cover | :above_chart => {}
  }
}

view Buttons() {
  if playback.phase == :over {
    <button class="glass" on.click={playback.return_to_start()}>"Back to the start"</button>
  }
  <MainButton label="Push off" on.press={practice.push_off()}/>
}
