// What the page knows, and every way in which it changes.
import storage
import ./rules/course { Course }
import ./rules/tracks { Track }

live chosen_track = storage.slot("track", Track.meadow)

pub live track = @chosen_track.value
pub live course = Course(@track)

pub fn choose_track(choice: Track) { @chosen_track.set(choice) }
