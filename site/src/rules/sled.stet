// How a sled moves when nobody steers. Across the track it's a pendulum: gravity pulls it to the
// bottom, bends throw it outward, and every swing scrubs off some speed. Units are meters, seconds
// and radians.
import ./course { Station, trough_radius }
import ./crew { Balance }
import ./plan { Angle }

const gravity = 9.81
const ice_friction = 0.008
const air_drag = 0.28
const skid_drag = 0.11
const usual_damping = 0.22

// A groove in the ice holds the sled to its opening angle for this far.
pub const groove_length = 12.0

// A sled that meets the lip at this sideways speed turns over. A slower one bounces off.
const overturning_speed = 1.8

pub data Sled { distance: F64 = 0.0, speed: F64 = 0.0, swing: F64 = 0.0, swing_rate: F64 = 0.0 }

pub data Load { kilograms: Int, balance: Balance }

pub type Contact = clear | scraped | overturned

// How far up the wall the groove is at a distance from the start.
pub fn groove_swing(angle: Angle, distance: F64) -> F64 {
  distance * (F64(angle) / 10.0).to_radians().tan() / trough_radius
}

pub fn Sled.sideways_speed(self) -> F64 { @swing_rate * trough_radius }

// `push` is in newtons.
pub fn Sled.slide(edit self, ice: Station, load: Load, push: F64, seconds: F64) {
  outward = ice.curvature * @speed * @speed
  pressure = max(0.0, gravity * @swing.cos() - outward * @swing.sin())

  // Weight in the nose makes the front runners bite, which calms the swing and plows the ice.
  // The limits only matter while seats are empty.
  bite = (F64(load.balance.forward) / 100.0).clamp(-1.5, 1.5)
  friction = ice_friction * (1.0 + 0.3 * bite) * pressure
  skid = skid_drag * @sideways_speed().powi(2)
  thrust = (push - air_drag * @speed * @speed) / F64(load.kilograms)
  @speed = max(0.0, @speed + (gravity * ice.grade + thrust - friction - skid) * seconds)
  @distance += @speed * seconds

  // Weight on one side draws the sled toward that side.
  pull = F64(load.balance.right) / 300.0 * pressure
  sideways = pull - gravity * @swing.sin() - outward * @swing.cos()
  damping = usual_damping * (1.0 + 0.55 * bite)
  @swing_rate += (sideways / trough_radius - damping * @swing_rate) * seconds
  @swing += @swing_rate * seconds
}

pub fn Sled.follow_groove(edit self, angle: Angle) {
  if @distance > groove_length { return }
  @swing = groove_swing(angle, @distance)
  @swing_rate = groove_swing(angle, @speed)
}

// An athlete who lands in the sled shoves it toward the far side.
pub fn Sled.rock(edit self, athlete_kilograms: Int, load: Load, is_from_left: Bool) {
  shove = 0.5 * F64(athlete_kilograms) / F64(load.kilograms)
  @swing_rate += if is_from_left { shove } else { -shove }
}

// Keeps the sled under the lip of the wall, and says how hard they met.
pub fn Sled.meet_lip(edit self, ice: Station) -> Contact {
  if ice.left_lip <= @swing <= ice.right_lip { return :clear }
  side = @swing.sign()
  impact = max(0.0, side * @sideways_speed())
  @swing = @swing.clamp(ice.left_lip, ice.right_lip)
  @swing_rate = -side * (0.35 + 0.3 * impact / trough_radius)
  @speed *= 0.985 - 0.03 * impact
  if impact >= overturning_speed { :overturned } else { :scraped }
}

// Brings the sled to rest at the bottom, after the finish or a crash.
pub fn Sled.grind_to_halt(edit self, seconds: F64) {
  @speed = max(0.0, @speed - (3.0 + 0.6 * @speed) * seconds)
  @distance += @speed * seconds
  @swing_rate -= (6.0 * @swing + 4.0 * @swing_rate) * seconds
  @swing += @swing_rate * seconds
}
