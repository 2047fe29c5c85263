// The birds' chirps, which are made on the spot from sine waves.
import browser
import storage
import ./game { Game }

live preference = storage.slot("sound", true)
pub live is_on = @preference.value

// A browser allows sound only after a click or a key press, so this is made for the first chirp.
var audio: AudioContext? = none

pub fn toggle() {
  sing.stop()
  @preference.set(not @is_on)
}

// A note that slides between two pitches, in hertz.
data Chirp { from: F64, to: F64 }

fn rising_song(pitch: F64, notes: Int) -> List<Chirp> {
  List.filled_by(notes, i => Chirp { from: pitch * 1.12.powi(i), to: 1.25 * pitch * 1.12.powi(i) })
}

// Each chick has its own pitch, which rises as its word gets longer.
fn song_for(game: Game) -> List<Chirp> {
  if game.ending() is some(ending) {
    if ending == :fledged { return rising_song(1100.0, 6) + rising_song(1400.0, 7) }
    return [900.0, 750.0, 600.0].map(pitch => Chirp { from: pitch, to: 0.8 * pitch })
  }

  move = game.moves.last() else return []
  match move {
    :feed(beak) => rising_song(1100.0 + 120.0 * F64(Int(beak) + game.chick(beak).letters.size), 1)
    :digest(beak) => rising_song(1200.0, if game.has_fledged(beak) { 7 } else { 3 })
    :cough(_) => [
      Chirp { from: 300.0, to: 520.0 },
      Chirp { from: 340.0, to: 760.0 },
      Chirp { from: 700.0, to: 220.0 },
    ]
    :drop => [Chirp { from: 620.0, to: 260.0 }]
  }
}

pub fn sing_last_move(game: Game) { sing(song_for(game)) }

pub fn sing_refusal() {
  sing([Chirp { from: 380.0, to: 330.0 }, Chirp { from: 330.0, to: 280.0 }])
}

// Only the latest song waits for the browser, so that they don't all come at once.
action sing(song: List<Chirp>) {
  restart if running

  if not @is_on { return }
  if @audio?.state == :closed { @audio = none }
  if @audio is none and window.supports("AudioContext") { @audio = AudioContext() }
  context = @audio else return

  // If the browser won't resume the sound yet, the next move asks again.
  if context.state != :running {
    await context.resume() catch _ { return }
  }

  for i, chirp in song {
    start = context.current_time + 0.09 * F64(i)
    tone = OscillatorNode(context, type: :sine)
    tone.frequency.set_value_at_time(chirp.from, start)
    tone.frequency.exponential_ramp_to_value_at_time(chirp.to, start + 0.08)
    volume = GainNode(context, gain: 0.0)
    volume.gain.set_value_at_time(0.0, start)
    volume.gain.linear_ramp_to_value_at_time(0.07, start + 0.015)
    volume.gain.exponential_ramp_to_value_at_time(0.001, start + 0.14)
    tone.connect(volume)
    volume.connect(context.destination)
    tone.start(start)
    tone.stop(start + 0.15)
  }
}
