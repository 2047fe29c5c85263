#!/usr/bin/env python3
"""Makes a slow double click, which a page test can't. `stet test --scripts` runs it."""
import time

from chromium import TALLY, OpenPageTest, run_tests

MIDDLE_OF_PIP = """{
  const card = document.querySelector(".pip").getBoundingClientRect()
  const canvas = document.querySelector("canvas").getBoundingClientRect()
  ;[card.x + card.width / 2, canvas.y + 0.65 * canvas.height]
}"""


class DoubleClick(OpenPageTest):
    def test_a_slow_double_click_that_closes_a_dialog_feeds_no_chick(self):
        browser = self.browser.open_nest("2027-03-01", "sunny")

        # On a screen this wide, Pip is beside the dialog.
        screen = {"width": 1280, "height": 800, "deviceScaleFactor": 1, "mobile": False}
        browser.call("Emulation.setDeviceMetricsOverride", browser.tab, **screen)
        self.assertTrue(browser.wait_for("innerWidth == 1280", seconds=20))
        pip = browser.evaluate(MIDDLE_OF_PIP)
        browser.click("Words for Pip")

        # Each pause is too long for the page to take two clicks for one by their times.
        for count, left in [(1, 91), (2, 91), (1, 90), (2, 89)]:
            time.sleep(0.8)
            browser.click_at(*pip, count)
            self.assertTrue(browser.wait_for("!document.querySelector('dialog')", seconds=20))
            self.assertIn(f"{left} left", browser.evaluate(TALLY))


if __name__ == "__main__":
    run_tests(seconds=240)
