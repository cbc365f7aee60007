// The places that the shared views leave for practice or the Cup to fill.
pub type Part =
  | cover     // Over the picture.
  | briefing  // The card before a run.
  | result    // The card after it.
  | buttons   // Beside the card.
  | above_chart
  | below_chart
