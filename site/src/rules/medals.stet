// The times to aim for. Gold is within a tenth of a second of the best plan that a search found.
import ./timing { Seconds }
import ./tracks { Track }

pub table Medal | label: Str {
  bronze        | "Bronze"
  silver        | "Silver"
  gold          | "Gold"
}

pub table target(track: Track, medal: Medal) -> Seconds {
  :meadow  | :bronze => 23.60
  :meadow  | :silver => 23.15
  :meadow  | :gold   => 22.95
  :gorge   | :bronze => 26.75
  :gorge   | :silver => 26.35
  :gorge   | :gold   => 26.15
  :glacier | :bronze => 30.40
  :glacier | :silver => 30.10
  :glacier | :gold   => 29.90
}

// Each medal takes a faster time than the one below it.
claim every track: Track {
  target(track, :gold) < target(track, :silver) < target(track, :bronze)
}

// A time earns a medal by meeting its target. A run with no time earns none.
spec fn earns(track: Track, time: Seconds?, medal: Medal) -> Bool {
  time is some(standing) and standing <= target(track, medal)
}

// The best of the medals that a time earns.
pub fn medal_for(track: Track, time: Seconds?) -> Medal? {
  claim every medal: Medal {
    earns(track, time, medal) == (result is some(won) and Int(medal) <= Int(won))
  }

  standing = try time
  Medal.all.last_where(medal => standing <= target(track, medal))
}

// The least of the medals that a time falls short of.
pub fn next_medal(track: Track, time: Seconds?) -> Medal? {
  claim every medal: Medal {
    earns(track, time, medal) != (result is some(next) and Int(medal) >= Int(next))
  }

  standing = time else return :bronze
  Medal.all.first_where(medal => standing > target(track, medal))
}
