// What the Cup puts in each place that the shared views leave for it.
import ../state/playback
import ../views/main_button { MainButton }
import ../views/part { Part }
import ./heat_cards { HeatBriefing, HeatResult }
import ./heat_plan { Legs, PlanHeading, PointsRule }
import ./heats
import ./podium { Podium }
import ./standings { Standings }

pub view CupPart(part: Part) {
  match part {
    :cover => if heats.cup.is_over() and playback.phase == :planning { <Podium/> }
    :briefing => if not heats.cup.is_over() { <HeatBriefing/> }
    :result => <HeatResult/>
    :buttons => <NextButton/>
    :plan_heading => <PlanHeading/>
    :athlete_note(athlete) => <Legs athlete={athlete}/>
    :plan_note => <PointsRule/>
    :above_chart => <Standings/>
    :history_heading => <h2>"Our heats"</h2>
    :below_chart | :run_actions(_) => {}
  }
}

type Step = push_off | move_on | new_cup

// A heat can't be taken back, so the player sees its start before they can push off.
view NextButton() {
  live step: Step = match playback.phase {
    :over => :move_on
    :planning if heats.cup.is_over() => :new_cup
    else => :push_off
  }

  live label: Text = match @step {
    :push_off => "Push off"
    :move_on if heats.cup.is_over() => "To the podium"
    :move_on => "On to heat {heats.planned_heat}"
    :new_cup => "Start a new Cup"
  }

  fn press() {
    match @step {
      :push_off => heats.push_off()
      :move_on => playback.return_to_start()
      :new_cup => heats.offer_new_cup()
    }
  }

  // Stet presses any button just once for a held Enter. This makes sure, with six heats at stake.
  <MainButton
    label={@label}
    on.press={press()}
    on.keydown.enter={if event.repeat { event.prevent_default() }}
  />
}
