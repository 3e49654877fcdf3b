#!/usr/bin/env -S python3 -B
"""What the page shows by color has to show with forced colors too, as a contrast theme has them."""
from chromium import open_tab

themes = {"off": ("none", "dark"), "dark": ("active", "dark"), "light": ("active", "light")}
faults = []


def check(what, shown, wanted):
    if shown != wanted:
        faults.append(f"with forced colors {theme}, {what}: {shown}, and not {wanted}")


def distance(one, other):
    return max(abs(a - b) for a, b in zip(one, other))


def shape_of(star):
    """Goes by whether a star's middle is inked, so its color doesn't count."""
    ink = [[distance(pixel, star[0][0]) for pixel in row] for row in star]
    darkest = max(map(max, ink))
    if darkest < 30:
        return "missing"
    inked = [(x, y) for y, row in enumerate(ink) for x, it in enumerate(row) if it > darkest / 2]
    x, y = (round(sum(axis) / len(inked)) for axis in zip(*inked))
    return "solid" if ink[y][x] > darkest / 2 else "hollow"


def check_stars(tab):
    # The planet is 6 at C10, which is (-5, 2).
    for earned, trials in enumerate([[], [(-5, 2, 6), (0, 0, 1)], [(-5, 2, 5)], [(-5, 2, 6)]]):
        tab.load(trials=trials, is_revealed=True)
        shapes = [shape_of(tab.picture(f".stars > :nth-child({it})")) for it in [1, 2, 3]]
        check(f"{earned} of 3 stars", shapes, ["solid"] * earned + ["hollow"] * (3 - earned))


def check_bar(tab):
    tab.load(launches=[(270, 0, 16)])
    row = tab.picture(".gauge-track")[2]
    filled = max((x + 1 for x, it in enumerate(row[:-5]) if distance(it, row[-5]) > 100), default=0)
    check("the bar's percent", round(100 * filled / len(row)), 30)


with open_tab() as tab:
    for theme, (forced, scheme) in themes.items():
        tab.set_media({
            "forced-colors": forced,
            "prefers-color-scheme": scheme,
            "prefers-reduced-motion": "reduce",
        })
        check_stars(tab)
        check_bar(tab)

raise SystemExit("\n".join(faults) or 0)
