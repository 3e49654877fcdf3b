#!/usr/bin/env -S python3 -B
"""The picture has to come back by itself after the browser restarts its GPU process."""
from chromium import eventually, open_tab

# With these the GPU process draws the canvas, even on a machine that has no GPU.
gpu_flags = [
    "--enable-gpu", "--use-angle=swiftshader", "--enable-unsafe-swiftshader",
    "--ignore-gpu-blocklist", "--enable-gpu-rasterization", "--disable-gpu-process-crash-limit",
]


def reset_graphics(tab):
    tab.run("""window.isRestored = false
      document.querySelector("canvas").oncontextrestored = () => { isRestored = true }""")
    tab.call("Browser.crashGpuProcess")
    eventually(lambda: tab.run("isRestored"), "the canvas was never reset")
    tab.settle()


def is_opaque(tab):
    """Reads a square inside the rim. It reads a copy, or the canvas would be taken off the GPU."""
    return tab.run("""(() => {
      const canvas = document.querySelector("canvas")
      const pen = new OffscreenCanvas(300, 300).getContext("2d", { willReadFrequently: true })
      pen.drawImage(canvas, 150 - canvas.width / 2, 150 - canvas.height / 2)
      return pen.getImageData(0, 0, 300, 300).data.every((part, at) => at % 4 < 3 || part == 255)
    })()""")


def check_moving_dust(tab):
    tab.set_media({"prefers-reduced-motion": "no-preference"})
    tab.load(launches=[(270, 0, 16)])
    assert is_opaque(tab)
    reset_graphics(tab)
    eventually(lambda: is_opaque(tab), "the dust didn't come back")


def all_shown(tab):
    text = tab.run("document.body.innerText + localStorage.getItem('survey')")
    return text, tab.picture("canvas")


def check_still_pictures(tab):
    """With reduced motion, every pixel has to be as it was, whatever drew it."""
    tab.set_media({"prefers-reduced-motion": "reduce"})
    for survey in [
        {"launches": [(270, 0, 16)]},
        {"launches": [(270, 0, 16), (0, 10, 10)], "trials": [(-4, 2, 5)], "set_aside": [1]},
        {"launches": [(270, 0, 16)], "trials": [(-4, 2, 5)], "is_revealed": True},
    ]:
        tab.load(**survey)
        before = all_shown(tab)
        for _ in range(2):
            reset_graphics(tab)
            eventually(lambda: all_shown(tab) == before, f"the picture changed for {survey}")

    # The dust was gone for those last resets, and now another tab plays the cloud again.
    assert not is_opaque(tab)
    tab.run("""localStorage.setItem("survey", '{"id":{"level":"spark","number":3}}')
      dispatchEvent(new Event("pageshow"))""")
    eventually(lambda: is_opaque(tab), "the fresh survey has no dust")


with open_tab(*gpu_flags) as tab:
    check_still_pictures(tab)
    check_moving_dust(tab)
