#!/usr/bin/env -S python3 -B
"""The picture has to come back by itself after the browser restarts its GPU process."""
from chromium import eventually, open_tab

# With these the GPU process draws the canvas, even on a machine that has no GPU.
gpu_flags = [
    "--enable-gpu", "--use-angle=swiftshader", "--enable-unsafe-swiftshader",
    "--ignore-gpu-blocklist", "--enable-gpu-rasterization", "--disable-gpu-process-crash-limit",
]


def reset_graphics(tab):
    tab.run("""window.isRestored = false
      document.querySelector("canvas").oncontextrestored = () => { isRestored = true }""")
    tab.call("Browser.crashGpuProcess")
    eventually(lambda: tab.run("isRestored"), "the canvas was never reset")
    tab.settle()


def is_opaque(tab):
    """Reads a copy, since a canvas that's often read is taken off the GPU."""
    return tab.run("""(() => {
      const canvas = document.querySelector("canvas")
      const pen = new OffscreenCanvas(300, 300).getContext("2d", { willReadFrequently: true })
      pen.drawImage(canvas, 150 - canvas.width / 2, 150 - canvas.height / 2)
      return pen.getImageData(0, 0, 300, 300).data.every((part, at) => at % 4 < 3 || part == 255)
    })()""")


def check_moving_dust(tab):
    tab.set_media({"prefers-reduced-motion": "no-preference"})
    tab.load(launches=[(270, 0, 16)])
    assert is_opaque(tab)
    reset_graphics(tab)
    eventually(lambda: is_opaque(tab), "the dust didn't come back")


with open_tab(*gpu_flags) as tab:
    check_moving_dust(tab)
