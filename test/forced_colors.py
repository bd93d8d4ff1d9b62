#!/usr/bin/env python3
"""With forced colors on, what the page draws is still plain to see, in a light theme and a dark."""
import sys

sys.dont_write_bytecode = True
from chromium import open_browser

SWATCH_WIDTH = 18
NAMED = [
    ".plot polygon", ".band", "tbody polygon", ".notes .marks polygon", ".stage polygon",
    ".warmth", ".chill", ".barred", ".key::before",
]
CHOSEN_NEST = [f".nests [aria-current] {part}" for part in ["strong", "b", "small"]]


def luminance(pixel):
    linear = [c / 3294.6 if c <= 10 else ((c / 255 + 0.055) / 1.055) ** 2.4 for c in pixel]
    return 0.2126 * linear[0] + 0.7152 * linear[1] + 0.0722 * linear[2]


def contrast(a, b):
    darker, lighter = sorted([luminance(a), luminance(b)])
    return (lighter + 0.05) / (darker + 0.05)


def stands_out(tab, selector):
    """Whether a line's worth of its pixels have WCAG's contrast of 3 with what's behind them."""
    element = selector.removesuffix("::before")
    tab.run(f"document.querySelector('{element}').scrollIntoView({{ block: 'nearest' }})")
    box = tab.box(element)

    # An outline lies just outside the box.
    around = {"x": box["x"] - 1, "y": box["y"] - 1, "width": box["width"] + 2, "height": box["height"] + 2}
    shown = tab.look(around)
    tab.run(f"""{{
        const sheet = new CSSStyleSheet()
        sheet.replaceSync('{selector} {{ visibility: hidden; transition: none !important }} {element} > :is(b, span) {{ visibility: visible }}')
        document.adoptedStyleSheets = [sheet]
    }}""")
    behind = tab.look(around)
    tab.run("document.adoptedStyleSheets = []")

    # Part of a line may lie under something else, as the hour's does under the slider.
    length = max(box["width"], box["height"]) if element == selector else SWATCH_WIDTH
    return sum(a != b and contrast(a, b) >= 3 for a, b in zip(shown, behind)) >= 0.75 * length


# A shape is a drawing, a part of the chart, or an element with nothing in it. This names one of each
# kind that no earlier look has found.
FIND_SHAPES = """{
    const own = it => it.localName + [...it.classList].map(name => '.' + name).join('')
    window.tried ??= new Map()
    const found = []
    for (const it of document.querySelectorAll('.page :is(svg, .plot > div, :empty):not(svg *, input, canvas)')) {
        const box = it.getBoundingClientRect()
        const kind = [it.parentElement.parentElement, it.parentElement, it].map(own).join(' ')
            + (it.closest('[aria-current]') ? ' (current)' : '')
        if (!box.width || !box.height || !it.checkVisibility({ opacityProperty: true }) || tried.has(kind)) continue
        tried.set(kind, it.dataset.shape = tried.size)
        found.push([kind, `[data-shape="${it.dataset.shape}"]`])
    }
    found
}"""


def faint_shapes(tab):
    shapes = tab.run(FIND_SHAPES)
    assert shapes, "Each look should find a new kind of shape."
    return [kind for kind, selector in shapes if not stands_out(tab, selector)]


faint = []
with open_browser() as browser:
    for theme in ["light", "dark"]:
        media = {"forced-colors": "active", "prefers-color-scheme": theme}
        with browser.open_slope("6-9", 1280, 800, media=media) as tab:
            found = faint_shapes(tab)
            tab.probe(100, 40, 6)
            found += [selector for selector in NAMED if not stands_out(tab, selector)]
            tab.bury_an_egg(100, 40)
            found += faint_shapes(tab)
            tab.bury_an_egg(200, 40)
            tab.bury_an_egg(300, 20)
            found += [selector for selector in CHOSEN_NEST if not stands_out(tab, selector)]
            found += faint_shapes(tab)
        faint += [f"{theme}: {shape}" for shape in found]

assert not faint, "These are too faint:\n" + "\n".join(faint)
