#!/usr/bin/env python3
"""Fills the built page with the most that it can show, on an emulated phone.

No one game has all of that at once, so the words are written over a game's own.
`stet test --scripts` runs it.
"""
import json

from chromium import WINNING_MOVES, OpenPageTest, run_tests

DAMAGED = "A saved game couldn't be read. "

# A chick has at most six meals, and the last fledges it.
COUNTS = {".tally span:first-child b": "160", ".tally span:last-child b": "160"}
IN_PLAY = COUNTS | {
    ".digested": ", ".join(["mow"] * 5),
    ".flown": "Fledged! " + ", ".join(["mow"] * 5 + ["mammoths"]),
    ".idea": "mammoths",
    ".skip span": "Skip ahead",
    ".message": DAMAGED
    + "Moss coughed up W. MAMMOTH is enough for Moss to fledge. Digest it! "
    + "2 coughs are too few to save Tuck, who needs 3. Try taking back.",
}
AT_THE_END = COUNTS | {
    ".message": DAMAGED + "Digested: " + ", ".join((["mow"] * 5 + ["mammoths"]) * 4) + ".",
}

OVERWRITE = """
for (const [selector, text] of Object.entries(%s)) {
  for (const element of document.querySelectorAll(selector)) element.textContent = text
}
"""

# This lists what's off the screen, lies on something else, or is too small for its words.
MISFITS = """{
  const [width, height] = %s
  const parts = [...document.querySelectorAll("h1, canvas, .message, .counts, main button")]
  const boxes = parts.map(part => part.getBoundingClientRect())
  const overlap = (a, b) => Math.min(a.right, b.right) - Math.max(a.left, b.left) > 0.5
    && Math.min(a.bottom, b.bottom) - Math.max(a.top, b.top) > 0.5

  const is_misfit = (part, i) => boxes[i].left < 0 || boxes[i].right > width
    || boxes[i].top < 0 || boxes[i].bottom > height
    || boxes.slice(0, i).some(other => overlap(other, boxes[i]))
    || part.scrollWidth > part.clientWidth + 1
    || part.matches("button") && part.scrollHeight > part.clientHeight + 1

  const words = [...document.querySelectorAll(".digested, .flown, .idea")]
  const spills = word => word.scrollWidth > word.closest(".chick").clientWidth

  const misfits = [...parts.filter(is_misfit), ...words.filter(spills)]
    .map(part => part.ariaLabel ?? part.textContent)
  const page = document.documentElement
  page.scrollWidth > width || page.scrollHeight > height ? [...misfits, "the page"] : misfits
}"""

# A date in each month, with and without its year, as the page writes it in this language.
EVERY_DATE = """
[{ month: "short", day: "numeric" }, { dateStyle: "medium" }].flatMap(style =>
  Array.from({ length: 12 }, (_, month) => new Date(2026, month, 28).toLocaleDateString(%s, style)))
"""


class Phones(OpenPageTest):
    def expect_to_fit(self, *fillings):
        call, tab = self.browser.call, self.browser.tab
        call("Emulation.setTouchEmulationEnabled", tab, enabled=True)
        for width, height in [(320, 640), (844, 390)]:
            call(
                "Emulation.setDeviceMetricsOverride",
                tab, width=width, height=height, deviceScaleFactor=2, mobile=True,
            )
            self.assertTrue(self.browser.wait_for(f"screen.width == {width}", seconds=20))
            with self.subTest(width=width):
                for filling in fillings:
                    self.browser.evaluate(OVERWRITE % json.dumps(filling))
                    self.assertEqual(self.browser.evaluate(MISFITS % [width, height]), [], filling)

    def test_the_fullest_page_fits_on_any_date_in_any_weather(self):
        dates = ["Today"]
        for language in ["en-US", "en-GB", "de", "fr", "pt-BR", "ja"]:
            dates += self.browser.evaluate(EVERY_DATE % json.dumps(language))
        for weather in ["sunny", "breezy", "stormy"]:
            self.browser = self.browser.open_nest("2027-03-01", weather)
            self.browser.play("1")
            self.expect_to_fit(*(IN_PLAY | {".date": date} for date in dates))

    def test_the_fullest_page_fits_with_fledglings_at_either_ending_and_in_the_plan(self):
        for moves, button, filling in [
            ("d" * 20, None, AT_THE_END),
            ("", "Watch the robin's plan", IN_PLAY),
            ("z" * 20 + WINNING_MOVES[:-1], None, IN_PLAY),
            ("r", None, AT_THE_END),
        ]:
            # The page can't be played on once it's been written over.
            self.browser = self.browser.open_nest("2027-03-01", "sunny")
            self.browser.play(moves)
            if button:
                self.browser.click(button)
            self.expect_to_fit(filling | {".date": "May 28, 2026"})


if __name__ == "__main__":
    run_tests(seconds=240)
