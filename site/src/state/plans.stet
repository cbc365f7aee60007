// The plan in hand for each track, which practice and the Cup share.
import storage
import ../rules/plan { Plan, Seat }
import ../rules/tracks { Track }
import ./playback

live saved = storage.slot("plans", Map<Track, Plan>())
pub live is_unreadable = @saved.is_unreadable

pub fn plan_for(track: Track) -> Plan { @saved.value.get(track) else Plan() }

// A run that's under way keeps the plan that it set off with, and one that's over is put away.
pub fn adopt(track: Track, take next: Plan) {
  @saved.change(plans => plans[track] = next)
  if playback.phase == :over { playback.return_to_start() }
}

pub fn aim(track: Track, angle: Int) {
  var changed = plan_for(track)
  changed.aim(angle)
  adopt(track, changed)
}

pub fn set_mark(track: Track, seat: Seat, meters: Int) {
  var changed = plan_for(track)
  changed.set_mark(seat, meters)
  adopt(track, changed)
}

pub fn reseat(track: Track, from: Seat, to: Seat) {
  var changed = plan_for(track)
  changed.reseat(from, to)
  adopt(track, changed)
}
