#!/usr/bin/env python3
"""High contrast and printing both drop backgrounds. What's drawn with one has to show all the same."""
import re, sys, zlib

sys.dont_write_bytecode = True
from support.chromium import open_site

faults = []


def expect(holds, fault):
    if not holds:
        faults.append(fault)


def differ(one, other):
    return max(abs(a - b) for a, b in zip(one, other)) >= 48


def count_on_screen(tab, selector):
    """How many of the matches make a clear difference to the screen."""
    shown = tab.colors(selector)
    with tab.styled(selector, "visibility: hidden"):
        return sum(map(differ, shown, tab.colors(selector)))


def painted(tab, inches):
    """The color of each shape that a printout fills."""
    colors, printout = [], tab.print_without_backgrounds(inches)
    for stream in re.findall(rb"\bstream\n(.*?)\nendstream", printout, re.S):
        color, drawing = None, zlib.decompress(stream) if stream.startswith(b"x") else stream
        for chosen, fill in re.findall(rb"(\S+ \S+ \S+) rg\b|^(f)\*?$", drawing, re.M):
            color = chosen or color
            if fill:
                colors.append(color)
    return colors


def count_on_paper(tab, selector, inches=8.27):
    """How many of a printout's shapes take their color from the matches' backgrounds."""
    with tab.styled(selector, "background: #f0f"):
        return painted(tab, inches).count(b"1 0 1")


def check_example(tab):
    parts = {".kept .bar": 4 * 14, ".speeds i": 18, ".legend :is(.good, .out, .wedge)": 3}
    for scheme in ["light", "dark"]:
        tab.emulate(scheme, is_high_contrast=True)
        for selector, count in parts.items():
            found = count_on_screen(tab, selector)
            expect(found == count, f"{scheme} high contrast shows {found} of {count} {selector}")

        for cove, worst in [("kettle_pool", 7), ("curlew_bight", 10)]:
            bars = tab.colors(f"[data-cove={cove}] .bar")
            odd = [i for i, bar in enumerate(bars) if differ(bar, bars[0])]
            expect(odd == [worst], f"{scheme} high contrast picks out bars {odd} for {cove}")

        # The middle of a marker has its tick or its cross.
        with tab.styled(".marker path", "visibility: hidden"):
            for key, cove in [(1, "kettle_pool"), (2, "north_wick"), (3, "monks_bay")]:
                pair = tab.colors(f".legend li:nth-child({key}) .key, [data-marker={cove}] .dot")
                expect(not differ(*pair), f"in {scheme} high contrast, key {key} isn't like {cove}")

    tab.emulate("light", is_high_contrast=False)
    for selector, count in {**parts, ".worst .bar": 4}.items():
        # The wider paper has the desktop's three columns.
        for inches in [8.27, 16.54]:
            found = count_on_paper(tab, selector, inches)
            expect(found == count, f"{inches} inch paper has {found} of {count} {selector}")

    with tab.styled(".tide polygon", "fill: #f0f"):
        expect(b"1 0 1" in painted(tab, 8.27), "a printout has no tide")


# Marks whatever has a strong fill, apart from plain buttons and tips, and gives its kinds.
MARK_FILLS = """(() => {
  const pen = new OffscreenCanvas(1, 1).getContext("2d", { willReadFrequently: true })
  const is_strong = color => {
    for (pen.fillStyle of ["white", color]) pen.fillRect(0, 0, 1, 1)
    return Math.min(...pen.getImageData(0, 0, 1, 1).data) < 170
  }
  const kinds = {}
  for (const part of document.querySelectorAll(".app :not(button:not([aria-pressed]), [role=tooltip])")) {
    const box = part.getBoundingClientRect()
    if (box.width * box.height === 0 || !is_strong(getComputedStyle(part).backgroundColor)) continue
    const kind = part.dataset.fill = [part.localName, ...part.classList].join(".")
    kinds[kind] = [(kinds[kind]?.[0] ?? 0) + 1, part.textContent === ""]
  }
  return Object.entries(kinds)
})()"""


def check_every_fill(tab):
    """A shape that's only a fill has to show in both. On paper, pale words need their fill too."""
    tab.run("""
      [...document.querySelectorAll(".votes button")].slice(0, 4).forEach(it => it.click())
      document.querySelector("input[type=number]").focus()
      document.activeElement.select()""")
    tab.call("Input.insertText", text="9")
    tab.wait_for(".uncounted:not(:empty)")
    seen = set()
    for scene in range(3):
        tab.emulate("light", is_high_contrast=False)
        tab.run(f"document.querySelectorAll('[role=tab]')[{scene}].click()")
        tab.wait_for(f"[role=tab]:nth-of-type({scene + 1})[aria-selected=true]")
        for kind, (count, is_wordless) in tab.run(MARK_FILLS):
            if kind in seen:
                continue
            seen.add(kind)
            selector = f"[data-fill='{kind}']"
            tab.emulate("light", is_high_contrast=False)
            expect(count_on_paper(tab, selector) >= count, f"a printout loses the fill of {kind}")
            for scheme in ["light", "dark"] if is_wordless else []:
                tab.emulate(scheme, is_high_contrast=True)
                expect(count_on_screen(tab, selector) == count, f"{scheme} high contrast loses {kind}")

    expect(len(seen) >= 6, f"too few fills were found: {seen}")


with open_site(1440, 1200) as tab:
    check_example(tab)
    check_every_fill(tab)

sys.exit("\n".join(faults) or None)
