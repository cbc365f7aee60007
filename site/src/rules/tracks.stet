// The three tracks, as their designer would write them down.
import json { Json }

// `length` is in meters from the start to the finish, and `grade` is the drop for each meter once
// the start is over.
pub table Track | label: Str       | length: F64 | grade: F64 {
  meadow        | "Cowbell Meadow" | 380.0       | 0.135
  gorge         | "Sunset Gorge"   | 480.0       | 0.15
  glacier       | "Aurora Glacier" | 600.0       | 0.16
}

pub Track is Json

// A bend to the right has a positive radius, and a bend to the left a negative one.
pub data Bend { name: Text, from: F64, to: F64, radius: F64 }

pub fn Track.bends(self) -> List<Bend> {
  match self {
    :meadow => [
      Bend { name: "Buttercup", from: 72.0, to: 122.0, radius: 34.0 },
      Bend { name: "Milk Churn", from: 160.0, to: 225.0, radius: -36.0 },
      Bend { name: "Long Moo", from: 265.0, to: 350.0, radius: 44.0 },
    ]
    :gorge => [
      Bend { name: "Doorstep", from: 70.0, to: 112.0, radius: -32.0 },
      Bend { name: "Zig", from: 145.0, to: 195.0, radius: 40.0 },
      Bend { name: "Zag", from: 222.0, to: 270.0, radius: -44.0 },
      Bend { name: "Horseshoe", from: 315.0, to: 440.0, radius: 44.0 },
    ]
    :glacier => [
      Bend { name: "Icebox", from: 70.0, to: 125.0, radius: 30.0 },
      Bend { name: "Crevasse", from: 155.0, to: 215.0, radius: -38.0 },
      Bend { name: "Shiver", from: 250.0, to: 300.0, radius: 55.0 },
      Bend { name: "Carousel", from: 335.0, to: 440.0, radius: -42.0 },
      Bend { name: "Last Rites", from: 490.0, to: 570.0, radius: 50.0 },
    ]
  }
}

// Every track has the same start, so what's learned about the athletes carries over.
pub const start_length = 60.0

// How far down the track each timing gate is. The three after the start are evenly spaced.
pub fn Track.gates(self) -> [F64; 4] {
  section = (@length - start_length) / 3.0
  [start_length, start_length + section, start_length + 2.0 * section, @length]
}

// The bend that the sled is in or has most lately left, or else the first one.
pub fn Track.bend_near(self, distance: F64) -> Bend {
  bends = @bends()
  bends[bends.find_last_where(bend => bend.from <= distance) else 0]
}
