import widgets/tabs
import widgets/toasts
import ./game
import ./rules/medals { medal_for }
import ./rules/tracks { Track }
import ./views/history { History }
import ./views/lines { LineChart }
import ./views/planner { Planner }
import ./views/result { MedalBadge }
import ./views/sound { SoundButton }
import ./views/stage { Stage }

view Page() {
  <div class="page dark">
    <header class="masthead">
      <hgroup>
        <h1>"The Driverless Bobsled"</h1>
        <p>"Four strong pushers. Nobody who can drive."</p>
      </hgroup>
      <tabs.Tabs
        id="tracks"
        aria-label="Tracks"
        items={Track.all}
        selected={game.track}
        on.select={game.choose_track(value)}
      >
        view label(track) {
          {track.label}
          if medal_for(track, game.best_time_on(track)) is some(medal) {
            <MedalBadge medal={medal}/>
          }
        }
      </tabs.Tabs>
      <SoundButton/>
    </header>
    <main>
      <tabs.Panel id="tracks" class="venue">
        <Stage/>
        <Planner/>
        <LineChart/>
        <History/>
      </tabs.Panel>
    </main>
    <toasts.ToastList/>
  </div>
}
