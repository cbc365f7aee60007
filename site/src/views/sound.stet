// The rumble of the runners and a tone for each cue. All of it is made here, with no recordings.
import browser
import icons { Icon }
import ../cues { Cue, cues_between }
import ../game
import ../state/playback

data Speakers { context: AudioContext, rumble: GainNode, tone: BiquadFilterNode }

pub view SoundButton() {
  // A browser allows sound only after a click, so the speakers are made when it's first turned on.
  var speakers: Speakers? = none
  var is_on = false

  fn toggle() {
    if @speakers is none and window.supports("AudioContext") { @speakers = connect_speakers() }
    @is_on = not @is_on
  }

  task follow_run {
    run while @is_on and playback.is_moving

    output = @speakers else return
    var heard_until = playback.clock
    loop {
      _ = await Window.next_frame()
      output.rumble_at(game.run.frame_at(playback.clock).sled.speed)

      // A skip would otherwise sound everything that it passed, all at once.
      for cue in cues_between(game.run, max(heard_until, playback.clock - 0.3), playback.clock) {
        output.sound(cue)
      }

      heard_until = playback.clock
    }
  }

  <button class="ghost icon" aria-label="Sound" aria-pressed={@is_on} on.click={toggle()}>
    <Icon name={if @is_on { icons.volume_2 } else { icons.volume_x }}/>
  </button>
}

// The rumble is two seconds of noise that go round for ever, through a filter.
fn connect_speakers() -> Speakers {
  context = AudioContext()
  noise = context.create_buffer(1, 44_100, 22_050)
  noise.copy_to_channel(List.filled_by(44_100, _ => F32(Random.below(2001) - 1000) / 1000.0), 0)
  source = AudioBufferSourceNode(context, buffer: noise, loop_value: true)
  (tone, rumble) = (BiquadFilterNode(context, type: :lowpass), GainNode(context, gain: 0.0))
  source.connect(tone)
  tone.connect(rumble)
  rumble.connect(context.destination)
  source.start()
  Speakers { context, rumble, tone }
}

// The rumble dies away unless this is called again soon, so it stops whenever the frames do.
fn Speakers.rumble_at(self, speed: F64) {
  now = @context.current_time
  @tone.frequency.set_target_at_time(120.0 + 28.0 * speed, now, 0.05)
  @rumble.gain.cancel_scheduled_values(now)
  @rumble.gain.set_target_at_time(0.012 * speed, now, 0.05)
  @rumble.gain.set_target_at_time(0.0, now + 0.2, 0.08)
}

fn Speakers.sound(self, cue: Cue) {
  (start, end) = (@context.current_time, @context.current_time + cue.seconds)
  (note, volume) = (OscillatorNode(@context, type: :triangle), GainNode(@context))
  note.frequency.set_value_at_time(cue.pitch, start)
  note.frequency.exponential_ramp_to_value_at_time(cue.final_pitch, end)
  volume.gain.set_value_at_time(0.3, start)
  volume.gain.exponential_ramp_to_value_at_time(0.001, end)
  note.connect(volume)
  volume.connect(@context.destination)
  note.start(start)
  note.stop(end)
}
