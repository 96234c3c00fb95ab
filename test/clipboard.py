#!/usr/bin/env -S python3 -B
"""Presses Share in a browser that refuses the clipboard, which a page test's can't do."""
import unittest

from hands import PageTest


class ClipboardTest(PageTest):
    def test_share_says_that_the_link_was_not_copied(self):
        page = self.open()
        for is_raw in [False, True]:
            writing = {"name": "clipboard-write", "allowWithoutSanitization": is_raw}
            self.browser.call("Browser.setPermission", permission=writing, setting="denied", **page.context)
        page.run("press", "Share")
        self.wait_until(lambda: "This browser wouldn't copy the link." in page.run("property", "body", "innerText"))


if __name__ == "__main__":
    unittest.main()
