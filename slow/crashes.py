#!/usr/bin/env python3
"""Crashes a real Chromium under the built page, which a page test can't do.

Run it from the project's top. It stops by itself within five minutes.
"""
import subprocess
import sys
import time

sys.path.insert(0, "test")
from chromium import TALLY, SiteTest, run_tests


class Crashes(SiteTest):
    def test_a_killed_browser_keeps_the_game(self):
        with self.open_and_then_kill() as browser:
            # After its first write to the disk, Chromium puts off the next for about a minute.
            browser.play("d")
            time.sleep(8)
            browser.play("dddd")
            time.sleep(2)
        with self.open_and_then_kill() as browser:
            self.assertRegex(browser.evaluate(TALLY), "today5 dropped")

    def test_the_picture_comes_back_after_the_graphics_crash(self):
        gpu = ["--enable-gpu", "--use-angle=swiftshader", "--ignore-gpu-blocklist"]
        with self.open_and_then_kill(*gpu, "--force-prefers-reduced-motion") as browser:
            browser.evaluate("document.querySelector('canvas').oncontextlost = () => lost = true")
            before = browser.call("Page.captureScreenshot", browser.tab)
            browser.call("Browser.crashGpuProcess")
            time.sleep(8)
            self.assertTrue(browser.evaluate("window.lost"), "the crash didn't reach the canvas")
            after = browser.call("Page.captureScreenshot", browser.tab)
            self.assertTrue(after == before, "the picture has changed")


if __name__ == "__main__":
    subprocess.run(["stet", "build"], check=True)
    run_tests(seconds=300)
