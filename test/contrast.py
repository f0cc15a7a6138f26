#!/usr/bin/env -S python3 -B
"""Reads back how the page is painted in each theme. A page test can't turn on a contrast theme."""

import base64
import colorsys
import json
import math
import sys

from chromium import open_tab

# Solid green, striped yellow and hollow red, in the key's order. The hues are in degrees.
LOOKS = {
    "safe": ("solid", range(130, 160)),
    "scalded": ("striped", range(35, 55)),
    "unsettled": ("hollow", range(0, 20)),
}
failures = []


def expect(is_true, complaint):
    if not is_true:
        failures.append(f"{theme}: {complaint}")


def set_theme(scheme, forced):
    features = {"prefers-color-scheme": scheme, "forced-colors": forced}
    features = [{"name": name, "value": value} for name, value in features.items()]
    tab.call("Emulation.setEmulatedMedia", features=features)
    tab.evaluate("new Promise(done => setTimeout(done, 300))")


def each(selector, expression):
    """The expression's value for each element `it` that matches."""
    return tab.evaluate(f"[...document.querySelectorAll({json.dumps(selector)})].map(it => {expression})")


def boxes(selector):
    return each(selector, "(({x, y, width, height}) => [x, y + scrollY, width, height])(it.getBoundingClientRect())")


def decode(png):
    """The rows of a picture that's given in base64. The browser has a decoder, and Python hasn't."""
    width, packed = tab.evaluate(f"""createImageBitmap(new Blob([Uint8Array.fromBase64('{png}')])).then(it => {{
        const pen = new OffscreenCanvas(it.width, it.height).getContext('2d')
        pen.drawImage(it, 0, 0)
        return [it.width, new Uint8Array(pen.getImageData(0, 0, it.width, it.height).data).toBase64()]
    }})""")
    data = base64.b64decode(packed)
    pixels = list(zip(data[0::4], data[1::4], data[2::4]))
    return [pixels[at : at + width] for at in range(0, len(pixels), width)]


class Picture:
    """A picture of one element and a little around it, at two pixels to each of the page's."""

    def __init__(self, selector):
        each(selector, "it.scrollIntoView({block: 'center'})")
        [[x, y, width, height]] = boxes(selector)
        self.x, self.y = math.floor(x) - 4, math.floor(y) - 4
        clip = {"x": self.x, "y": self.y, "width": int(width) + 9, "height": int(height) + 9, "scale": 1}
        self.rows = decode(tab.call("Page.captureScreenshot", clip=clip)["data"])
        self.paper = self.rows[0][0]

    def pixels(self, box):
        x, y, width, height = box
        left, right = (round(2 * (edge - self.x)) for edge in (x, x + width))
        top, bottom = (round(2 * (edge - self.y)) for edge in (y, y + height))
        return [pixel for row in self.rows[top:bottom] for pixel in row[left:right]]

    def ink(self, box):
        """The color in the box that stands out most."""
        return max(self.pixels(box), key=lambda pixel: contrast(pixel, self.paper))

    def look(self, box):
        """A mark's pattern and hue, down its middle, since the chosen one's ring covers its sides."""
        x, y, width, height = box
        middle, edge = x + width / 2 - 1, min(2, height / 2 - 0.25)
        ink = self.ink([middle, y, 2, height])
        inside = [contrast(it, self.paper) for it in self.pixels([middle, y + edge, 2, height - 2 * edge])]
        if contrast(ink, self.paper) < 1.5:
            return "blank", None
        hue = 360 * colorsys.rgb_to_hsv(*ink)[0]
        if max(inside) < 1.3:
            return "hollow", hue
        return "solid" if max(inside) < 1.1 * min(inside) else "striped", hue


def contrast(one, other):
    """Roughly WCAG's ratio, from 1 to 21."""
    weights = (0.2126, 0.7152, 0.0722)
    lights = [0.05 + sum(w * (c / 255) ** 2.2 for w, c in zip(weights, color)) for color in (one, other)]
    return max(lights) / min(lights)


def check_marks(group, marks, kinds):
    """Each mark, and each sample in the key, has its own kind's pattern and hue."""
    picture = Picture(group)
    places = boxes(f"{group} {marks}") + boxes(f"{group} .safety-key .swatch")
    for kind, box in zip([*kinds, *LOOKS], places, strict=True):
        (pattern, hue), (due_pattern, due_hues) = picture.look(box), LOOKS[kind]
        expect(pattern == due_pattern, f"in {group}, a run that's {kind} is {pattern}")
        expect(hue is None or int(hue) in due_hues, f"in {group}, a run that's {kind} has the wrong hue")


def pick(buttons, index):
    tab.evaluate(f"document.querySelectorAll('{buttons}')[{index}].click()")


# The one that's chosen is painted differently, so each kind takes its turn, ending at "As tuned".
def check_margins():
    kinds = ["unsettled"] + 12 * ["safe"] + 10 * ["scalded"] + 6 * ["unsettled"]
    for figure in ["#strength", "#workshop"]:
        for chosen in [13, 23, 8]:
            pick(f"{figure} .cells button", chosen)
            check_marks(f"{figure} .margin", ".cells .swatch", kinds)


def check_bars():
    for chosen in [6, 10, 4]:
        pick("#pipe .bars button", chosen)
        check_marks("#pipe .sweep", ".bar", 6 * ["safe"] + 4 * ["scalded"] + 5 * ["unsettled"])

    picture = Picture("#pipe .sweep")
    [number] = boxes("#pipe .bar b")
    for (x, top, width, _), bar in zip(boxes("#pipe .bars button"), boxes("#pipe .bar")):
        room = [x, top, width, min(bar[1], number[1]) - top - 1]
        expect(set(picture.pixels(room)) <= {picture.paper}, "a bar looks taller than it is")

    pixels = picture.pixels(number)
    behind = max(set(pixels), key=pixels.count)
    is_plain = behind == picture.paper and contrast(picture.ink(number), behind) > 7
    expect(is_plain and each("#pipe .bar b", "it.textContent") == ["0.4°"], "0.4° can't be read")


def check_tracks():
    for figure in each("figure", "it.id"):
        for label in each(f"#{figure} [type=range]", "it.ariaLabel"):
            slider = f"#{figure} [aria-label='{label}']"
            picture, [[x, y, width, height]] = Picture(slider), boxes(slider)

            # The thumb can cover only one of these.
            spots = [[x + share * width, y, 1, height] for share in (0.1, 0.5, 0.9)]
            shown = [spot for spot in spots if contrast(picture.ink(spot), picture.paper) > 3]
            expect(len(shown) >= 2, f"{slider} has no track")


# A mark is whatever says something by its paint alone: anything in a figure that has no words, any
# sample that's drawn before a key's words, and each term, whose edge is the key to its band.
PAINTS = r"""[...document.querySelectorAll('figure :not(button, input)')].flatMap(it => {
    const sample = getComputedStyle(it, '::before'), styles = sample.content == 'none' ? [] : [sample]
    if (!it.textContent || it.matches('.term')) styles.push(getComputedStyle(it))

    // A mark may be painted more strongly, so only no opacity at all counts as a difference.
    const opaque = color => /^rgba.*, 0\)$/.test(color) ? null : color.replace(/ \/ .*\)/, ')')
    return styles.map(style => [[it.localName, ...it.classList].join('.'), [
        style.backgroundImage != 'none',
        opaque(style.backgroundColor),
        style.borderTopWidth != '0px' && opaque(style.borderTopColor),
        style.borderLeftWidth != '0px' && opaque(style.borderLeftColor),
    ]])
})"""


def check_paints(scheme):
    """A contrast theme takes no mark's color or pattern away, so each key matches its chart."""
    tab.load(1280, 800)
    pick("#workshop .choices button", 2)
    pick("#workshop .switch", 1)
    pick("#cap .choices button", 1)
    tab.wait_until("document.body.textContent.includes('Tunings that settle')")
    set_theme(scheme, "none")
    ordinary = tab.evaluate(PAINTS)
    set_theme(scheme, "active")
    for (name, paint), (_, forced) in zip(ordinary, tab.evaluate(PAINTS), strict=True):
        expect(paint == forced, f"{name} loses its paint")


with open_tab() as tab:
    for scheme in ["light", "dark"]:
        theme = f"{scheme} contrast"
        check_paints(scheme)
        tab.load(1280, 800)
        check_tracks()
        for theme, forced in [(f"{scheme} contrast", "active"), (scheme, "none")]:
            set_theme(scheme, forced)
            check_margins()
            check_bars()

sys.exit("\n".join(dict.fromkeys(failures)) or None)
