#!/usr/bin/env -S python3 -B
"""Reads back how the page is painted in each theme. A page test can't turn on a contrast theme."""

import base64
import json
import math
import sys

from chromium import open_tab

KINDS = {"safe": "solid", "scalded": "striped", "unsettled": "hollow"}
failures = []


def expect(is_true, complaint):
    if not is_true:
        failures.append(f"{theme}: {complaint}")


def set_theme(scheme, forced):
    features = {"prefers-color-scheme": scheme, "forced-colors": forced}
    features = [{"name": name, "value": value} for name, value in features.items()]
    tab.call("Emulation.setEmulatedMedia", features=features)
    tab.evaluate("new Promise(done => setTimeout(done, 300))")


def each(selector, expression):
    """The expression's value for each element `it` that matches."""
    return tab.evaluate(f"[...document.querySelectorAll({json.dumps(selector)})].map(it => {expression})")


def boxes(selector):
    return each(selector, "(({x, y, width, height}) => [x, y + scrollY, width, height])(it.getBoundingClientRect())")


def decode(png):
    """The rows of a picture that's given in base64. The browser has a decoder, and Python hasn't."""
    width, packed = tab.evaluate(f"""createImageBitmap(new Blob([Uint8Array.fromBase64('{png}')])).then(it => {{
        const pen = new OffscreenCanvas(it.width, it.height).getContext('2d')
        pen.drawImage(it, 0, 0)
        return [it.width, new Uint8Array(pen.getImageData(0, 0, it.width, it.height).data).toBase64()]
    }})""")
    data = base64.b64decode(packed)
    pixels = list(zip(data[0::4], data[1::4], data[2::4]))
    return [pixels[at : at + width] for at in range(0, len(pixels), width)]


class Picture:
    """A picture of one element and a little around it, at two pixels to each of the page's."""

    def __init__(self, selector):
        each(selector, "it.scrollIntoView({block: 'center'})")
        [[x, y, width, height]] = boxes(selector)
        self.x, self.y = math.floor(x) - 4, math.floor(y) - 4
        clip = {"x": self.x, "y": self.y, "width": int(width) + 9, "height": int(height) + 9, "scale": 1}
        self.rows = decode(tab.call("Page.captureScreenshot", clip=clip)["data"])
        self.paper = self.rows[0][0]

    def pixels(self, box, inset=0):
        x, y, width, height = box
        left, right = (round(2 * (edge - self.x)) for edge in (x + inset, x + width - inset))
        top, bottom = (round(2 * (edge - self.y)) for edge in (y + inset, y + height - inset))
        return [pixel for row in self.rows[top:bottom] for pixel in row[left:right]]

    def ink(self, box):
        """The color in the box that stands out most."""
        return max(self.pixels(box), key=lambda pixel: contrast(pixel, self.paper))

    def pattern(self, box):
        inside = [contrast(pixel, self.paper) for pixel in self.pixels(box, min(2, box[3] / 2 - 0.5))]
        if contrast(self.ink(box), self.paper) < 1.5:
            return "blank"
        if max(inside) < 1.3:
            return "hollow"
        return "solid" if max(inside) < 1.1 * min(inside) else "striped"


def contrast(one, other):
    """Roughly WCAG's ratio, from 1 to 21."""
    weights = (0.2126, 0.7152, 0.0722)
    lights = [0.05 + sum(w * (c / 255) ** 2.2 for w, c in zip(weights, color)) for color in (one, other)]
    return max(lights) / min(lights)


def check_marks(group, marks, kinds):
    """Each mark has its kind's pattern and its key's color, and no two kinds share either."""
    picture = Picture(group)
    samples = dict(zip(KINDS, boxes(f"{group} .safety-key .swatch"), strict=True))
    for kind, box in [*samples.items(), *zip(kinds, boxes(f"{group} {marks}"), strict=True)]:
        pattern = picture.pattern(box)
        expect(pattern == KINDS[kind], f"in {group}, a run that's {kind} is {pattern}")
        likest = min(KINDS, key=lambda other: math.dist(picture.ink(box), picture.ink(samples[other])))
        expect(likest == kind, f"in {group}, a run that's {kind} has the color of {likest}")


def check_margins():
    kinds = ["unsettled"] + 12 * ["safe"] + 10 * ["scalded"] + 6 * ["unsettled"]
    for figure in ["#strength", "#workshop"]:
        check_marks(f"{figure} .margin", ".cells .swatch", kinds)


def check_bars():
    check_marks("#pipe .sweep", ".bar", 6 * ["safe"] + 4 * ["scalded"] + 5 * ["unsettled"])
    picture = Picture("#pipe .sweep")
    [number] = boxes("#pipe .bar b")
    for (x, top, width, _), bar in zip(boxes("#pipe .bars button"), boxes("#pipe .bar")):
        room = [x, top, width, min(bar[1], number[1]) - top - 1]
        expect(set(picture.pixels(room)) <= {picture.paper}, "a bar looks taller than it is")

    pixels = picture.pixels(number)
    behind = max(set(pixels), key=pixels.count)
    is_plain = behind == picture.paper and contrast(picture.ink(number), behind) > 7
    expect(is_plain and each("#pipe .bar b", "it.textContent") == ["0.4°"], "0.4° can't be read")


def check_tracks():
    for figure in each("figure", "it.id"):
        for label in each(f"#{figure} [type=range]", "it.ariaLabel"):
            slider = f"#{figure} [aria-label='{label}']"
            picture, [[x, y, width, height]] = Picture(slider), boxes(slider)

            # The thumb can cover only one of these.
            spots = [[x + share * width, y + height / 2 - 1, 1, 2] for share in (0.1, 0.5, 0.9)]
            shown = [spot for spot in spots if contrast(picture.ink(spot), picture.paper) > 3]
            expect(len(shown) >= 2, f"{slider} has no track")


with open_tab() as tab:
    tab.load(1280, 800)
    for scheme in ["light", "dark"]:
        theme = f"{scheme} contrast"
        set_theme(scheme, "active")
        check_margins()
        check_bars()
        check_tracks()

sys.exit("\n".join(dict.fromkeys(failures)) or None)
