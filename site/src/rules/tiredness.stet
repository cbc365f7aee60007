// How tired each athlete is, and what that does to their speeds.
import json { Json }
import ./athletes { Athlete, Speed }

// Each point takes a tenth of a km/h off an athlete's speeds, which is one unit of a Speed.
pub type Points = Size

// The points go with the athletes, whichever seats they take.
pub data Tiredness { bruno: Points, ingrid: Points, kofi: Points, pip: Points }
pub Tiredness is Json

pub const fresh = Tiredness { bruno: 0, ingrid: 0, kofi: 0, pip: 0 }

pub fn Tiredness.points(self, athlete: Athlete) -> Points {
  match athlete {
    :bruno => @bruno
    :ingrid => @ingrid
    :kofi => @kofi
    :pip => @pip
  }
}

pub fn Tiredness.pace(self, athlete: Athlete) -> Speed {
  claim if self == fresh { result == athlete.pace }

  athlete.pace - @points(athlete)
}

pub fn Tiredness.catch_speed(self, athlete: Athlete) -> Speed {
  claim if self == fresh { result == athlete.catch_speed }

  athlete.catch_speed - @points(athlete)
}
