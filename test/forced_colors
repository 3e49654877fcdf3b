#!/usr/bin/env -S python3 -B
"""What the page shows by color has to show with forced colors too, as a contrast theme has them."""
from chromium import open_tab

themes = {"off": ("none", "dark"), "dark": ("active", "dark"), "light": ("active", "light")}
faults = []


def check(what, shown, wanted):
    if shown != wanted:
        faults.append(f"with forced colors {theme}, {what}: {shown}, and not {wanted}")


def distance(one, other):
    return max(abs(a - b) for a, b in zip(one, other))


def shape_of(star):
    """Goes by whether a star's middle is inked, so its color doesn't count."""
    ink = [[distance(pixel, star[0][0]) for pixel in row] for row in star]
    darkest = max(map(max, ink))
    if darkest < 30:
        return "missing"
    inked = [(x, y) for y, row in enumerate(ink) for x, it in enumerate(row) if it > darkest / 2]
    x, y = (round(sum(axis) / len(inked)) for axis in zip(*inked))
    return "solid" if ink[y][x] > darkest / 2 else "hollow"


def check_stars(tab):
    # The planet is 6 at C10, which is (-5, 2).
    for earned, trials in enumerate([[], [(-5, 2, 6), (0, 0, 1)], [(-5, 2, 5)], [(-5, 2, 6)]]):
        tab.load(trials=trials, is_revealed=True)
        shapes = [shape_of(tab.picture(f".stars > :nth-child({it})")) for it in [1, 2, 3]]
        check(f"{earned} of 3 stars", shapes, ["solid"] * earned + ["hollow"] * (3 - earned))


def check_bar(tab):
    tab.load(launches=[(270, 0, 16)])
    row = tab.picture(".gauge-track")[2]
    filled = max((x + 1 for x, it in enumerate(row[:-5]) if distance(it, row[-5]) > 100), default=0)
    check("the bar's percent", round(100 * filled / len(row)), 30)


# Each of these is one way in the first survey below, and the other way in the second.
two_way_parts = {
    "a chosen pass": "[aria-label='Beacon 2']",
    "a pass that's set aside": "[aria-label='Set aside beacon 1']",
    "a chosen mass": ".trial",
    "a chosen weight": "[aria-label='Mass 6']",
    "a ready guess's button": ".gale",
    "a full bar": ".gauge-track",
}


def check_two_way_parts(tab):
    launches = [(270, 0, 16), (0, 10, 10), (90, 0, 20)]
    tab.load(launches[:2], [(-5, 2, 6)])
    before = {name: sum(tab.picture(it), []) for name, it in two_way_parts.items()}
    tab.load(launches, [(-5, 2, 6), (0, 0, 9)], set_aside=[1])
    for name, selector in two_way_parts.items():
        after = sum(tab.picture(selector), [])
        changed = sum(distance(*pair) > 100 for pair in zip(before[name], after, strict=True))
        check(f"{name} stands out", changed > len(after) / 4, True)


with open_tab() as tab:
    for theme, (forced, scheme) in themes.items():
        tab.set_media({
            "forced-colors": forced,
            "prefers-color-scheme": scheme,
            "prefers-reduced-motion": "reduce",
        })
        check_stars(tab)
        check_bar(tab)
        check_two_way_parts(tab)

raise SystemExit("\n".join(faults) or 0)
