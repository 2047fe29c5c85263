#!/usr/bin/env python3
"""Checks that the built page's words stand out from what's behind them, in a real Chromium.

`stet test --scripts` runs it.
"""
import json

from chromium import SiteTest, run_tests

WINNING_MOVES = "313132242311q3e22w44r412444r33312333e422w14141q44r"

# This lists the words, among those that match a selector, which have less than the contrast that
# WCAG asks for. A canvas does the mixing, since it reads any way of writing a color.
FAINT_WORDS = """{
  const pen = new OffscreenCanvas(1, 1).getContext("2d", { willReadFrequently: true })

  const luminance = layers => {
    for (const color of ["white", ...layers]) {
      pen.fillStyle = color
      pen.fillRect(0, 0, 1, 1)
    }
    const [r, g, b] = [...pen.getImageData(0, 0, 1, 1).data]
      .map(byte => byte / 255)
      .map(value => value <= 0.04045 ? value / 12.92 : ((value + 0.055) / 1.055) ** 2.4)
    return 0.2126 * r + 0.7152 * g + 0.0722 * b
  }

  const backgrounds = element =>
    element ? [...backgrounds(element.parentElement), getComputedStyle(element).backgroundColor] : []

  const contrast = element => {
    const behind = backgrounds(element)
    const pair = [luminance(behind), luminance([...behind, getComputedStyle(element).color])]
    return (Math.max(...pair) + 0.05) / (Math.min(...pair) + 0.05)
  }

  const words = element => [...element.childNodes]
    .filter(node => node.nodeType == Node.TEXT_NODE).map(node => node.data).join("").trim()

  ;[...document.querySelectorAll(%s)]
    .filter(element => words(element) && contrast(element) < 4.5)
    .map(element => `${words(element)} (${contrast(element).toFixed(2)})`)
}"""

THEMES = [{"prefers-color-scheme": scheme} for scheme in ["light", "dark"]]


class Contrast(SiteTest):
    def setUp(self):
        super().setUp()
        self.browser = self.enterContext(self.open_and_then_kill("--force-prefers-reduced-motion"))
        self.browser = self.browser.open_nest("2027-03-01", "sunny")

    def expect_legible(self, words, selector):
        """Waits for these words to show, and then checks all that match the selector."""
        shows = f"document.body.innerText.includes({json.dumps(words)})"
        self.assertTrue(self.browser.wait_for(shows, seconds=20), f"{words} never showed")
        for theme in THEMES:
            features = [{"name": name, "value": value} for name, value in theme.items()]
            self.browser.call("Emulation.setEmulatedMedia", self.browser.tab, features=features)
            with self.subTest(words, **theme):
                self.assertEqual(self.browser.evaluate(FAINT_WORDS % json.dumps(selector)), [])
        self.assertTrue(self.browser.evaluate(shows), f"{words} went before it was checked")

    def copy_result(self, permission):
        self.browser.call(
            "Browser.setPermission", permission={"name": "clipboard-write"}, setting=permission
        )
        self.browser.click("Copy result")

    def test_both_notices_of_copy_result_can_be_read(self):
        self.browser.play(WINNING_MOVES)
        self.copy_result("granted")
        self.expect_legible("Copied. It gives away none of your words.", ".toast *")
        self.copy_result("denied")
        self.expect_legible("This browser wouldn't copy it.", ".toast *")


if __name__ == "__main__":
    run_tests(seconds=240)
