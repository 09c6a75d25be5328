#!/usr/bin/env python3
"""Checks that the gauges and spools can be read in a high-contrast theme, light or dark.

It's a script because a page test can't force colors, or see any pixels but a canvas's.
"""
import sys
from chromium import open_site

# These run in the page. `column` lists the colors down the middle of an element, in the latest picture.
HELPERS = """
bars = row => all(`.seams li:nth-child(${row}) .gauge > span`);
fills = row => bars(row).map(bar => parseInt(bar.firstElementChild.style.height));

develop = async png => {
  const bitmap = await createImageBitmap(new Blob([Uint8Array.from(atob(png), it => it.charCodeAt())]));
  picture = new OffscreenCanvas(bitmap.width, bitmap.height).getContext("2d", { willReadFrequently: true });
  picture.drawImage(bitmap, 0, 0);
};

column = element => {
  const [box, style] = [element.getBoundingClientRect(), getComputedStyle(element)];
  const outline = style.outlineStyle == "none" ? 0 : parseInt(style.outlineWidth);
  const [top, bottom] = [Math.round(box.top) - outline, Math.round(box.bottom) + outline];
  return Array.from({ length: bottom - top }, (_, y) =>
    picture.getImageData(box.left + box.width / 2, top + y, 1, 1).data.join());
};

// Whatever has paint on it and no words, and so says all that it has to say by its colors.
wordless = () => all("main :not(button, input, canvas, svg, svg *)").filter(it => {
  const style = getComputedStyle(it);
  const isPainted = style.backgroundImage != "none" || style.backgroundColor != "rgba(0, 0, 0, 0)";
  return !it.textContent.trim() && (isPainted || style.outlineStyle != "none");
});
"""

THEMES = ["light", "dark"]


def wait_until_settled(page):
    earlier = None
    while (gauges := page.run("all('.seams')[0].innerHTML")) != earlier:
        earlier = gauges
        page.run("(async () => { for (let i = 0; i < 30; i++) await new Promise(requestAnimationFrame) })()")


def look(page, theme):
    """Takes a picture with "light" or "dark" colors forced, or with neither."""
    page.set_media({"forced-colors": "active", "prefers-color-scheme": theme} if theme else {})
    page.run(f"develop('{page.call('Page.captureScreenshot')['data']}')")


def check_heights(page):
    page.run("setBow(60)")
    wait_until_settled(page)
    fills = page.run("fills(1)")
    assert (min(fills), max(fills)) == (41, 77), fills
    for theme in THEMES:
        look(page, theme)

        # A bar stands on a foot of the same color, which is two pixels high.
        seen = [100 * (it.count(it[-1]) - 2) / (len(it) - 2) for it in page.run("bars(1).map(column)")]
        if any(abs(a - b) > 5 for a, b in zip(seen, fills)):
            yield f"In the {theme} theme, the back's bars look {seen} percent full, and not {fills}."


def check_threads(page):
    page.run("press('New suit'); press('Resew sleeve')")
    wait_until_settled(page)
    for theme in THEMES:
        look(page, theme)

        # The seat is loose, the back is tight and the sleeve is elastic, which is the spools' order.
        feet = page.run("[4, 1, 2].map(row => column(bars(row)[0]).at(-1))")
        matches = [[foot in spool for foot in feet] for spool in page.run("all('.spool').map(column)")]
        if matches != [[i == j for j in range(3)] for i in range(3)]:
            yield f"In the {theme} theme, the threads {feet} don't each match just their own spool."


def check_all_that_is_wordless(page):
    page.run("setBow(70)")
    page.wait_until("all('.broken').length >= 2")
    page.replay_to_first_snap()
    page.wait_until("['.full', '.broken', '.marked'].every(it => all(it).length > 0)")
    look(page, None)
    plain = page.run("(painted = wordless()).map(column)")
    names = page.run("painted.map(it => it.cloneNode().outerHTML)")
    for theme in THEMES:
        look(page, theme)
        changed = [name for name, a, b in zip(names, plain, page.run("painted.map(column)")) if a != b]
        if changed:
            yield f"The {theme} theme changes {len(changed)} of {len(names)} things that have no words, such as {changed[0]}"


with open_site(HELPERS) as page:
    faults = [*check_heights(page), *check_threads(page), *check_all_that_is_wordless(page)]

sys.exit("\n".join(faults) or 0)
