// The four pushers. The figures that decide a jump are whole numbers, so the page shows exactly
// what was judged.
import json { Json }

pub type Centimeters = Int

// A speed in tenths of a kilometer an hour.
pub type Speed = Int

// - `shove` is how hard they push a sled that's standing still, in newtons.
// - `pace` is how fast they can run. A sled that goes faster pulls away from them.
// - `reach` is the widest gap that they can jump across.
// - `catch_speed` is the fastest sled that they can climb into.
pub table Athlete | label: Str | kilograms: Int | shove: F64 | pace: Speed | reach: Centimeters
    | catch_speed: Speed {
  bruno  | "Bruno"  | 124 | 260.0 | 375 | 130 | 405
  ingrid | "Ingrid" | 92  | 215.0 | 370 | 90  | 445
  kofi   | "Kofi"   | 105 | 230.0 | 400 | 120 | 430
  pip    | "Pip"    | 68  | 175.0 | 415 | 60  | 480
}

pub Athlete is Json
