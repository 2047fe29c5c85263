#!/usr/bin/env python3
"""Checks that the built page's words stand out from what's behind them, in a real Chromium.

`stet test --scripts` runs it.
"""
import json
from datetime import date, timedelta

from chromium import WINNING_MOVES, OpenPageTest, run_tests

# This lists all the words and buttons' icons that have less than the contrast that WCAG asks for.
# As there, a dimmed button is let off. A canvas mixes the colors, since it reads them in any form.
FAINT_WORDS = """{
  for (const fade of document.getAnimations()) if (fade instanceof CSSTransition) fade.finish()
  const pen = new OffscreenCanvas(1, 1).getContext("2d", { willReadFrequently: true })

  const luminance = layers => {
    for (const color of ["white", ...layers]) {
      pen.fillStyle = color
      pen.fillRect(0, 0, 1, 1)
    }
    const [r, g, b] = [...pen.getImageData(0, 0, 1, 1).data]
      .map(byte => byte / 255)
      .map(value => value <= 0.04045 ? value / 12.92 : ((value + 0.055) / 1.055) ** 2.4)
    return 0.2126 * r + 0.7152 * g + 0.0722 * b
  }

  const backgrounds = element => element
    ? [...backgrounds(element.parentElement), getComputedStyle(element).backgroundColor]
    : []

  const contrast = element => {
    const behind = backgrounds(element)
    const pair = [luminance(behind), luminance([...behind, getComputedStyle(element).color])]
    return (Math.max(...pair) + 0.05) / (Math.min(...pair) + 0.05)
  }

  const words = element => [...element.childNodes]
    .filter(node => node.nodeType == Node.TEXT_NODE).map(node => node.data).join("").trim()

  const name = element => words(element) || element.closest("button").ariaLabel

  const is_faint = element => words(element)
    ? contrast(element) < 4.5
    : element.matches("button svg") && contrast(element) < 3

  ;[...document.querySelectorAll("body *")]
    .filter(element => element.checkVisibility() && is_faint(element))
    .filter(element => !element.closest(":disabled, [aria-disabled=true], .sr-only"))
    .map(element => `${name(element)} (${contrast(element).toFixed(2)})`)
}"""

THEMES = [
    {"prefers-color-scheme": scheme, "forced-colors": forced}
    for scheme in ["light", "dark"]
    for forced in ["none", "active"]
]


class Contrast(OpenPageTest):
    def setUp(self):
        super().setUp()
        self.browser = self.browser.open_nest("2027-03-01", "sunny")

    def expect_legible(self, words):
        """Waits for these words to show, and then checks the whole page."""
        shows = f"document.body.innerText.includes({json.dumps(words)})"
        self.assertTrue(self.browser.wait_for(shows, seconds=20), f"{words} never showed")
        for theme in THEMES:
            features = [{"name": name, "value": value} for name, value in theme.items()]
            self.browser.call("Emulation.setEmulatedMedia", self.browser.tab, features=features)
            with self.subTest(words, **theme):
                self.assertEqual(self.browser.evaluate(FAINT_WORDS), [])
        self.assertTrue(self.browser.evaluate(shows), f"{words} went before it was checked")

    def copy_result(self, permission):
        self.browser.call(
            "Browser.setPermission", permission={"name": "clipboard-write"}, setting=permission
        )
        self.browser.click("Copy result")

    def test_both_notices_of_copy_result_can_be_read(self):
        self.browser.play(WINNING_MOVES)
        self.copy_result("granted")
        self.expect_legible("Copied. It gives away none of your words.")
        self.copy_result("denied")
        self.expect_legible("This browser wouldn't copy it.")

    def test_the_cards_and_both_endings_can_be_read(self):
        self.expect_legible("Tap a chick")
        self.browser.play("d" * 20)
        self.expect_legible("Pip got too hungry.")
        self.browser.click("Watch the robin's plan")
        self.expect_legible("Back to my game")
        self.browser.click("Back to my game")
        self.browser.play("z" * 20 + WINNING_MOVES[:-1])
        self.expect_legible("Fledged!")
        self.browser.play("r")
        self.expect_legible("All four have fledged!")
        self.browser = self.browser.open_nest("2027-03-01", "stormy")
        self.browser.play("124321422131q43141")
        self.expect_legible("Tuck is stuck")

    def test_each_dialog_can_be_read(self):
        # The calendar then has a date with stars, one that's begun, and some that are neither.
        today = date.today()
        journal = {"attempts": {f"{today - timedelta(days=1)} sunny": {"best_stars": 2}}}
        self.browser.evaluate(f"localStorage.journal = JSON.stringify({json.dumps(journal)})")
        self.browser = self.browser.open_nest(today, "sunny")
        self.browser.play("d")
        for buttons, words, way_out in [
            (["Choose a nest"], "★★☆", "Close"),
            (["How to play", "Keyboard"], "Cough for Moss", "Close"),
            (["Words for Tuck"], "6 feathers", "Close"),
            (["Start again"], "Start this day again?", "Cancel"),
        ]:
            for button in buttons:
                self.browser.click(button)
            self.expect_legible(words)
            self.browser.click(way_out)

    def test_the_notice_of_full_storage_can_be_read(self):
        self.browser.evaluate("Storage.prototype.setItem = () => { throw new Error('full') }")
        self.browser.play("1")
        self.expect_legible("couldn't be saved")


if __name__ == "__main__":
    run_tests(seconds=240)
