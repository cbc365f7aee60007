import widgets/dialog
import widgets/tabs
import widgets/toasts
import ./game
import ./rules/cup { Cup }
import ./rules/logbook { Logbook }
import ./rules/medals { medal_for }
import ./rules/tracks { Track }
import ./state/venue { Venue }
import ./views/double_press
import ./views/history { History }
import ./views/lines { LineChart }
import ./views/medal { MedalBadge }
import ./views/planner { Planner }
import ./views/records { SectionRecords }
import ./views/sound { SoundButton }
import ./views/stage { Stage }
import ./views/standings { Standings }

// Only a practice run goes into a logbook, and only asking for a new Cup clears its heats.
claim never uses Logbook.record except [game.start_practice]
claim never uses Cup.start_again except [game.offer_new_cup]

const venues: List<Venue> = Track.all.map(track => Venue.practice(track)) + [Venue.cup]

task guard_whole_page { await double_press.drop_stray_presses() }

view Page() {
  <div class="page dark">
    <header class="masthead">
      <hgroup>
        <h1>"The Driverless Bobsled"</h1>
        <p>"Four strong pushers. Nobody who can drive."</p>
      </hgroup>
      <tabs.Tabs
        id="tracks"
        aria-label="Practice tracks and the Cup"
        items={venues}
        selected={game.venue}
        on.select={game.choose_venue(value)}
      >
        view label(venue) {
          if venue is :practice(track) {
            {track.label}
            if medal_for(track, game.best_time_on(track)) is some(medal) {
              <MedalBadge medal={medal}/>
            }
          } else {
            "The Cup"
            if game.best_cup_medal is some(medal) { <MedalBadge medal={medal}/> }
          }
        }
      </tabs.Tabs>
      <SoundButton/>
    </header>
    <main>
      <tabs.Panel id="tracks" class="venue">
        <Stage/>
        // Each track gets new controls, which ends any drag of the last one's.
        <Planner key={game.planned_track}/>
        if game.is_in_cup { <Standings/> }
        <LineChart/>
        if not game.is_in_cup { <SectionRecords/> }
        <History/>
      </tabs.Panel>
    </main>
    <toasts.ToastList/>
    <dialog.ConfirmDialog/>
  </div>
}
