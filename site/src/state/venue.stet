// Where the player is.
import storage
import ../rules/tracks { Track }

pub type Venue = practice(Track) | cup

live track_slot = storage.slot("track", Track.meadow)
live cup_slot = storage.slot("in_cup", false)

// These are read only as the page opens, so that another tab can't change the track in the middle
// of a run.
pub live last_track = @track_slot.value
pub live was_in_cup = @cup_slot.value

pub fn remember(venue: Venue) {
  @cup_slot.set(venue == :cup)
  if venue is :practice(track) { @track_slot.set(track) }
}
