// A run to beat, written for a link, as in "gorge_-24_ingrid-19_bruno-25_kofi-34_pip-45". It holds
// a plan and no time. The page that opens it runs the plan itself, so a time can't be made up.
import ./athletes { Athlete }
import ./course { Course }
import ./plan { Angle, Mark, Plan }
import ./run { Run }
import ./tracks { Track }

pub data Challenge { track: Track, plan: Plan }

pub fn Challenge.code(self) -> Text {
  var code = "{@track.name}_{@plan.angle}"
  for seat, athlete in @plan.order { code += "_{athlete.name}-{@plan.marks[seat]}" }
  code
}

// Returns none unless the code is a plan whose time stands.
pub fn accept(code: Str) -> Challenge? {
  claim if result is some(challenge) {
    Run(Course(challenge.track), challenge.plan).time() is not none
  }

  challenge = try parse(code)
  _ = try Run(Course(challenge.track), challenge.plan).time()
  challenge
}

fn parse(code: Str) -> Challenge? {
  [track, angle, first, second, third, fourth] = code.split('_').list() else return none
  (a, b, c, d) = (try seat_of(first), try seat_of(second), try seat_of(third), try seat_of(fourth))
  plan = try Plan.of(try Angle.of(try angle.to_int()), [a.0, b.0, c.0, d.0], [a.1, b.1, c.1, d.1])
  Challenge { track: try Track.from_name(track), plan }
}

fn seat_of(text: Str) -> (Athlete, Mark)? {
  (name, some(meters)) = text.cut('-') else return none
  (try Athlete.from_name(name), try Mark.of(try meters.to_int()))
}
