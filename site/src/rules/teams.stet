// The five teams that we race in the Cup. Their athletes have our figures, and their plans are
// fixed, so every Cup goes the same way for them.
import ./campaign { Campaign, track_of }
import ./plan { Angle, Mark, Plan }
import ./tracks { Track }

pub table Team   | label: Str       | marks: [Mark; 4] {
  alpine_express | "Alpine Express" | [22, 24, 26, 28]
  hotheads       | "Hotheads"       | [22, 26, 29, 31]
  polar_post     | "Polar Post"     | [20, 22, 24, 26]
  snow_geese     | "Snow Geese"     | [17, 20, 23, 26]
  tea_trays      | "Tea Trays"      | [14, 18, 22, 26]
}

table angle_of(team: Team, track: Track) -> Angle {
  :alpine_express | :meadow  => 5
  :alpine_express | :gorge   => -10
  :alpine_express | :glacier => 25
  _               | _        => 0
}

// A team in the Cup, and the heats that it has run. Our own has no `team`.
pub data Entrant { team: Team?, campaign: Campaign }

pub fn Entrant.name(self) -> Str { @team?.label else "Our team" }

// Runs a rival's whole Cup.
pub fn entrant_of(team: Team) -> Entrant {
  var campaign = Campaign()
  while campaign.next_heat() is some(heat) {
    plan = Plan.of(angle_of(team, track_of(heat)), [:bruno, :ingrid, :kofi, :pip], team.marks)
    _ = campaign.run_heat(heat, plan else panic("a rival's marks are too close"))
  }

  Entrant { team, campaign }
}
