// The saved logbook of each track, as the player may see it: without a run that's on the ice.
import storage
import widgets/toasts
import ../rules/entry { Entry }
import ../rules/logbook { Logbook, most_runs }
import ../rules/records { Records }
import ../rules/run { Run }
import ../rules/tiredness { fresh }
import ../rules/tracks { Track }
import ../state/playback

live saved = storage.slot("logbooks", Map<Track, Logbook>())
pub live is_unreadable = @saved.is_unreadable

fn unfinished_on(track: Track) -> Int? { playback.unfinished_at(:practice(track)) }

pub fn entries_on(track: Track) -> List<Entry> {
  @saved.value.get(track)?.entries_except(unfinished_on(track)) else []
}

pub fn records_on(track: Track) -> Records? {
  @saved.value.get(track)?.records(except: unfinished_on(track))
}

// Keeps a run if the logbook can count it, and returns the number that it's shown under either way.
// The run numbered `chosen` isn't dropped to make room.
pub fn record(run: Run, chosen: Int?) -> Int {
  proved require run.crew.tiredness == fresh

  (number, is_kept) = @saved.change(books => {
    edit book = books.get_or_insert(run.track, Logbook())

    // Only an edited count gets this far. Saving a higher one would make every logbook unreadable.
    if book.runs_made == most_runs { return (book.runs_made + 1, false) }
    (book.record(run, chosen: chosen), true)
  })

  if not is_kept {
    toasts.show("This run won't be kept, since the logbook can't count any higher.", kind: :warning)
  }

  number
}
