// Plays a tap as one row would hear it.
import browser
import widgets/toasts
import ../rules/survey { SurveyRow }

// In seconds.
const pause = 0.7
const ring = 0.04

// A browser allows sound only after a click, so this is made for the first tap.
var audio: AudioContext? = none

// The direct sound is played alone first, to compare with.
pub action play(row: SurveyRow) {
  skip if running

  if @audio is none and window.supports("AudioContext") { @audio = AudioContext() }
  context = @audio else {
    toasts.show("This browser can't play sound.", kind: :warning)
    return
  }

  alone = context.current_time + 0.1
  tap(context, alone, 1.0)
  for sound in sounds(row) { tap(context, alone + pause + sound.seconds, sound.amplitude) }
  await sleep(1200ms)
}

data Sound { seconds: F64, amplitude: F64 }

fn sounds(row: SurveyRow) -> List<Sound> {
  var found = row.heard.map(path => Sound {
    seconds: F64(path.delay.units) / 10_000.0,
    amplitude: 10.0.pow(F64(path.level.units) / 200.0),
  })

  if row.hidden_by is none { found.push(Sound { seconds: 0.0, amplitude: 1.0 }) }
  found
}

// A falling pitch covers many frequencies, so no one delay cancels it.
fn tap(context: AudioContext, start: F64, amplitude: F64) {
  tone = OscillatorNode(context, type: :triangle)
  tone.frequency.set_value_at_time(2400.0, start)
  tone.frequency.exponential_ramp_to_value_at_time(300.0, start + ring)
  volume = GainNode(context)
  volume.gain.set_value_at_time(0.3 * amplitude, start)
  volume.gain.exponential_ramp_to_value_at_time(0.001 * amplitude, start + ring)
  tone.connect(volume)
  volume.connect(context.destination)
  tone.start(start)
  tone.stop(start + ring)
}
