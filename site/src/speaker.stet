// Where the notes go. It's a port so that a test can listen.
import browser

pub port Speaker {
  // Rings a bell-like note after a delay. Both times are in seconds.
  ring(frequency: F64, delay: F64, seconds: F64)

  // Ends every note for good, whether it's ringing or still waiting for its turn.
  silence()
}

// A browser allows sound only after a click or a key press, so this is made for the first note.
var audio: AudioContext? = none

// Every note goes through this, so unplugging it ends them all. The next note gets a new one.
var outlet: GainNode? = none

fn open_outlet() -> GainNode? {
  if @audio is none and window.supports("AudioContext") { @audio = AudioContext() }
  context = try @audio
  if @outlet is none {
    node = GainNode(context)
    node.connect(context.destination)
    @outlet = node
  }

  @outlet
}

pub data BrowserSpeaker {}

pub BrowserSpeaker is Speaker {
  fn ring(self, frequency: F64, delay: F64, seconds: F64) {
    output = open_outlet() else return
    context = output.context
    start = context.current_time + delay
    tone = OscillatorNode(context, frequency: frequency, type: :triangle)
    volume = GainNode(context, gain: 0.0)
    volume.gain.set_value_at_time(0.0, start)
    volume.gain.linear_ramp_to_value_at_time(0.11, start + 0.008)
    volume.gain.exponential_ramp_to_value_at_time(0.001, start + seconds)
    tone.connect(volume)
    volume.connect(output)
    tone.start(start)
    tone.stop(start + seconds)
  }

  fn silence(self) {
    if speaker.outlet is some(outlet) { outlet.disconnect() }
    speaker.outlet = none
  }
}
