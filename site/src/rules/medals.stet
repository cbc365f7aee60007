// The times to aim for. Gold is within a tenth of a second of the best plan that a search found.
import ./timing { Seconds }
import ./tracks { Track }

pub table Medal | label: Str {
  bronze        | "Bronze"
  silver        | "Silver"
  gold          | "Gold"
}

pub table target(track: Track, medal: Medal) -> Seconds {
  :meadow  | :bronze => 23.60
  :meadow  | :silver => 23.15
  :meadow  | :gold   => 22.95
  :gorge   | :bronze => 26.75
  :gorge   | :silver => 26.35
  :gorge   | :gold   => 26.15
  :glacier | :bronze => 30.40
  :glacier | :silver => 30.10
  :glacier | :gold   => 29.90
}

pub fn medal_for(track: Track, time: Seconds?) -> Medal? {
  standing = try time
  Medal.all.last_where(medal => standing <= target(track, medal))
}

// The least of the medals that a time falls short of.
pub fn next_medal(track: Track, time: Seconds?) -> Medal? {
  standing = time else return :bronze
  Medal.all.first_where(medal => standing > target(track, medal))
}
