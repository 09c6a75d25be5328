#!/usr/bin/env python3
"""Checks that all the page's text can be read, in light and dark mode.

It's a script because a page test can't see a style's colors.
"""
import sys
from chromium import open_site

# These run in the page.
HELPERS = """
pen = new OffscreenCanvas(1, 1).getContext("2d", { willReadFrequently: true });

// How bright it is where these colors are painted over each other.
brightness = colors => {
  for (const color of ["white", ...colors]) { pen.fillStyle = color; pen.fillRect(0, 0, 1, 1); }
  const [r, g, b] = [...pen.getImageData(0, 0, 1, 1).data].map(part => (part / 255) ** 2.2);
  return 0.2126 * r + 0.7152 * g + 0.0722 * b + 0.05;
};

contrast = element => {
  const behind = [];
  for (let it = element; it; it = it.parentElement) behind.unshift(getComputedStyle(it).backgroundColor);
  const ratio = brightness([...behind, getComputedStyle(element).color]) / brightness(behind);
  return Math.max(ratio, 1 / ratio);
};

// Each piece of text, with its contrast once nothing is fading in or out.
contrasts = () => {
  for (const animation of document.getAnimations()) animation.cancel();
  return all("body :not(script, .sr-only)")
    .filter(it => [...it.childNodes].some(node => node.nodeType == Node.TEXT_NODE && node.data.trim()))
    .map(it => [it.textContent, contrast(it)]);
};

fillStorage = () => {
  for (let size = 1 << 22; size >= 1; size >>= 1) {
    try { for (;;) localStorage.setItem(localStorage.length, "x".repeat(size)); } catch {}
  }
};
"""


def check_text(page, mode):
    page.set_media({"prefers-color-scheme": mode})
    page.visit()

    # Leaning him back wins a dare. That brings up a toast, and Stet's own notice that it wasn't saved.
    page.run("setBow(-100)")
    page.wait_until("['.toast', '#notices button'].every(it => all(it).length > 0)")

    # A replay that's paused at a snap has its sign, its caption and its controls.
    page.replay_to_first_snap()
    for text, contrast in page.run("contrasts()"):
        if contrast < 4.5:
            yield f'In {mode} mode, "{text}" has a contrast of {contrast:.1f}.'


with open_site(HELPERS) as page:
    page.run("fillStorage()")
    faults = [*check_text(page, "light"), *check_text(page, "dark")]

sys.exit("\n".join(faults) or 0)
