#!/usr/bin/env python3
"""With forced colors on, what the page draws is still plain to see, in a light theme and a dark."""
import sys

sys.dont_write_bytecode = True
from chromium import open_browser


def luminance(pixel):
    linear = [c / 3294.6 if c <= 10 else ((c / 255 + 0.055) / 1.055) ** 2.4 for c in pixel]
    return 0.2126 * linear[0] + 0.7152 * linear[1] + 0.0722 * linear[2]


def contrast(a, b):
    darker, lighter = sorted([luminance(a), luminance(b)])
    return (lighter + 0.05) / (darker + 0.05)


def stands_out(tab, selector):
    """Whether a line's worth of its pixels have WCAG's contrast of 3 with what's behind them."""
    element = selector.removesuffix("::before")
    tab.run(f"document.querySelector('{element}').scrollIntoView({{ block: 'nearest' }})")
    box = tab.box(element)
    shown = tab.look(box)
    tab.run(f"""{{
        const sheet = new CSSStyleSheet()
        sheet.replaceSync('{selector} {{ visibility: hidden }} {element} > :is(b, span) {{ visibility: visible }}')
        document.adoptedStyleSheets = [sheet]
    }}""")
    behind = tab.look(box)
    tab.run("document.adoptedStyleSheets = []")
    length = max(box["width"], box["height"]) if element == selector else 18
    return sum(a != b and contrast(a, b) >= 3 for a, b in zip(shown, behind)) >= length


faint = []
with open_browser() as browser:
    for theme in ["light", "dark"]:
        media = {"forced-colors": "active", "prefers-color-scheme": theme}
        with browser.open_slope("6-9", 1280, 800, media=media) as tab:
            tab.probe(100, 40, 6)
            for selector in [
                ".plot polygon", ".band", "tbody polygon", ".notes .marks polygon", ".stage polygon",
                ".warmth", ".chill", ".barred", ".key::before",
            ]:
                if not stands_out(tab, selector):
                    faint.append(f"{theme}: {selector}")

assert not faint, f"These are too faint: {', '.join(faint)}"
