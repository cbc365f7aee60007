import widgets/dialog
import widgets/tabs
import widgets/toasts
import ./cup/heats
import ./game
import ./practice/practice
import ./rules/cup { Cup }
import ./rules/logbook { Logbook }
import ./rules/tracks { Track }
import ./state/venue { Venue }
import ./views/double_press
import ./views/history { History }
import ./views/lines { LineChart }
import ./views/medal { MedalBadge }
import ./views/planner { Planner }
import ./views/sound { SoundButton }
import ./views/stage { Stage }
import ./views/venue_part { VenuePart }
import ./warnings { Warnings }

// Only a practice run goes into a logbook, and only asking for a new Cup clears its heats.
claim never uses Logbook.record except [practice.push_off]
claim never uses Cup.start_again except [heats.offer_new_cup]

const venues: List<Venue> = Track.all.map(track => Venue.practice(track)) + [Venue.cup]

task guard_whole_page { await double_press.drop_stray_presses() }

view Page() {
  <div class="page dark">
    <header class="masthead">
      <hgroup>
        <h1>"The Driverless Bobsled"</h1>
        <p>"Four strong pushers. Nobody who can drive."</p>
      </hgroup>
      <tabs.Tabs
        id="tracks"
        aria-label="Practice tracks and the Cup"
        items={venues}
        selected={game.venue}
        on.select={game.choose_venue(value)}
      >
        view label(venue) {
          if venue is :practice(track) {
            {track.label}
            if practice.medal_on(track) is some(medal) { <MedalBadge medal={medal}/> }
          } else {
            "The Cup"
            if heats.best_medal is some(medal) { <MedalBadge medal={medal}/> }
          }
        }
      </tabs.Tabs>
      <SoundButton/>
    </header>
    <main>
      <tabs.Panel id="tracks" class="venue">
        <Stage/>
        // Each track gets new controls, which ends any drag of the last one's.
        <Planner key={game.planned_track}/>
        <VenuePart part={:above_chart}/>
        <LineChart/>
        <VenuePart part={:below_chart}/>
        <History/>
      </tabs.Panel>
    </main>
    <Warnings/>
    <toasts.ToastList/>
    <dialog.ConfirmDialog/>
  </div>
}
