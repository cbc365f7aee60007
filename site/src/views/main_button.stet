import icons { Icon }
import ../state/playback
import ./play_button { PlayButton }

// One button both starts and skips a run, so that it keeps the keyboard's focus. `label` and
// `on.press` are for when no run is on the ice.
pub view MainButton(label: Str, on.press, ...PlayButton) {
  live is_racing = playback.phase == :racing

  <PlayButton
    class={if @is_racing { "glass" } else { "primary go" }}
    on.press={if @is_racing { playback.skip_to_finish() } else { on.press() }}
    ...
  >
    <Icon name={if @is_racing { icons.fast_forward } else { icons.play }}/>
    if @is_racing { "Skip to the finish" } else { {label} }
  </PlayButton>
}
