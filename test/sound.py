#!/usr/bin/env python3
"""Listens to the built page in a real Chromium. `stet test --scripts` runs it."""
from chromium import TALLY, OpenPageTest, run_tests

# This taps whatever the page sends to the speakers. At this sample rate an ear remembers the last
# four seconds, so a busy machine doesn't miss a chirp.
WIRETAP = """
window.AudioContext = class extends AudioContext {
  constructor() {
    super({ sampleRate: 8000 })
    window.audio = this
    this.tap = this.createGain()
    this.tap.connect(super.destination)
    this.listen()
  }

  get destination() { return this.tap }

  listen() { this.ear = this.tap.connect(new AnalyserNode(this, { fftSize: 32768 })) }

  get has_sounded() {
    const samples = new Float32Array(this.ear.fftSize)
    this.ear.getFloatTimeDomainData(samples)
    return samples.some(sample => Math.abs(sample) > 0.01)
  }
}

window.note_count = 0
window.OscillatorNode = class extends OscillatorNode {
  start(time) {
    super.start(time)
    window.note_count += 1
  }
}
"""


class Sound(OpenPageTest):
    def setUp(self):
        super().setUp()
        self.browser.evaluate(WIRETAP)

    def is_heard(self, key, seconds):
        self.browser.evaluate("void window.audio?.listen()")
        self.browser.play(key)
        return self.browser.wait_for("window.audio?.has_sounded", seconds)

    def expect_chirp(self, key):
        self.assertTrue(self.is_heard(key, seconds=20), f"{key} made no sound")

        # The chirp has to end, or it would be taken for the next key's.
        end = self.browser.evaluate("audio.currentTime + 0.5")
        self.assertTrue(self.browser.wait_for(f"audio.currentTime > {end}", seconds=20))

    def expect_silence(self, key):
        self.assertFalse(self.is_heard(key, seconds=2), f"{key} made a sound")

    def toggle_sound(self):
        self.browser.evaluate("document.querySelector('[aria-label=Sound]').click()")

    def have_browser(self, stop, state):
        self.browser.evaluate(f"void audio.{stop}()")
        self.assertTrue(self.browser.wait_for(f"audio.state == '{state}'", seconds=20))

    def test_a_move_chirps_just_when_sound_is_on(self):
        self.expect_chirp("1")
        self.toggle_sound()
        self.expect_silence("2")
        self.toggle_sound()
        self.expect_chirp("3")

    def test_a_skip_makes_the_one_note_of_a_drop(self):
        self.browser = self.browser.open_nest("2027-03-01", "sunny")
        self.toggle_sound()
        self.browser.play("34334412122312")
        self.browser.evaluate(WIRETAP)
        self.toggle_sound()
        self.expect_chirp("s")
        self.assertIn("3 dropped", self.browser.evaluate(TALLY))
        self.assertEqual(self.browser.evaluate("note_count"), 1)

    def test_the_next_move_brings_back_a_suspended_sound(self):
        self.expect_chirp("1")
        self.toggle_sound()
        self.expect_silence("2")
        self.toggle_sound()
        self.have_browser("suspend", "suspended")
        self.expect_chirp("3")

    def test_however_often_the_sound_is_stopped_every_kind_of_chirp_comes_back(self):
        self.expect_chirp("1")
        for stop, state in [("close", "closed"), ("suspend", "suspended")]:
            # These are a refusal, a drop, a meal and a cough.
            for key in ["q", "d", "2", "c"]:
                self.have_browser(stop, state)
                self.expect_chirp(key)

        self.have_browser("suspend", "suspended")
        self.toggle_sound()
        self.expect_silence("d")


if __name__ == "__main__":
    run_tests(seconds=240)
