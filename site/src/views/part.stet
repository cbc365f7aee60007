// The places that the shared views leave for practice or the Cup to fill, from the top of the page.
import ../rules/athletes { Athlete }
import ../rules/entry { Entry }

pub type Part =
  | cover     // Over the picture.
  | briefing  // The card before a run.
  | result    // The card after it.
  | buttons   // Beside the card.
  | plan_heading
  | athlete_note(Athlete)  // Above that athlete's slider.
  | plan_note              // Under the boarding order.
  | above_chart
  | below_chart
  | history_heading
  | run_actions(Entry)  // Beside that run's Watch.
