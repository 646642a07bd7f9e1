#!/usr/bin/env python3
"""Going to another tab blurs a field, but leaves its text. Page tests hide a tab without a blur."""
import sys, time

sys.dont_write_bytecode = True
from support.chromium import open_site

with open_site(1280, 800) as tab:
    tab.call("Page.bringToFront")
    tab.run("""
      window.field = document.querySelector("[aria-label='Knots at 22:00']")
      field.addEventListener("blur", () => field.dataset.blurred = "")
      field.focus()
      field.select()""")
    tab.call("Input.insertText", text="60")
    tab.wait_for(".uncounted:not(:empty)")
    tab.call("Target.activateTarget", **tab.call("Target.createTarget", url="about:blank"))
    tab.wait_for("[data-blurred]")
    tab.call("Page.bringToFront")
    time.sleep(1)
    shown = tab.run("[field.value, document.querySelector('.uncounted').textContent]")
    assert shown == ["60", "Knots at 22:00 isn't counted. The list is for 18 kn."], shown
