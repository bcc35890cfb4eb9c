"""Opens saved pictures in a headless Chromium, which it talks to over a pair of pipes."""
import contextlib
import fcntl
import json
import os
import pathlib
import select
import shutil
import subprocess
import sys
import tempfile
from collections import namedtuple

WIDTH, HEIGHT = 1280, 720
PATIENCE_SECONDS = 120

# Chromium's sandbox can't start in every container, and it opens only the files that we've made.
FLAGS = """--headless --remote-debugging-pipe --no-sandbox --disable-gpu --disable-dev-shm-usage
    --disable-background-networking --disable-component-update --no-first-run
    --force-color-profile=srgb --hide-scrollbars""".split()

# Chromium's own reading of what player.py works out.
FRAMES = """times => {
  const picture = document.documentElement
  const toTable = picture.querySelector(':scope > g[transform]').getScreenCTM().inverse()
  const shown = selector =>
    [...picture.querySelectorAll(selector)].filter(each => getComputedStyle(each).visibility == 'visible')
  const point = element => {
    const { e, f } = toTable.multiply(element.getScreenCTM())
    return [e, f]
  }

  return times.map(time => {
    picture.setCurrentTime(time / 1000)
    return {
      cups: shown('use').map(point),
      keys: shown('.key').map(key => [key.textContent, point(key)]),
      texts: shown('text:not(.key text)').map(text => text.textContent),
    }
  })
}"""

BOXES = """(times, selector) => times.map(time => {
  document.documentElement.setCurrentTime(time / 1000)
  return [...document.querySelectorAll(selector)]
    .filter(element => getComputedStyle(element).visibility == 'visible')
    .map(element => {
      const { left, top, right, bottom } = element.getBoundingClientRect()
      return [element.textContent, left, top, right, bottom]
    })
})"""

SET_DISPLAY = """(selector, display) => {
  for (const element of document.querySelectorAll(selector)) element.style.display = display
}"""

CROP = """async (png, boxes) => {
  const image = await createImageBitmap(await (await fetch('data:image/png;base64,' + png)).blob())
  const canvas = new OffscreenCanvas(image.width, image.height).getContext('2d')
  canvas.drawImage(image, 0, 0)
  return boxes.map(([_, ...edges]) => {
    const [left, top, right, bottom] = edges.map(Math.round)
    return canvas.getImageData(left, top, right - left, bottom - top).data.join()
  })
}"""


class Box(namedtuple("Box", "text left top right bottom")):
    """The words in an element, and the part of the screen that it takes up."""

    def is_inside(self, other):
        return (other.left <= self.left and self.right <= other.right
                and other.top <= self.top and self.bottom <= other.bottom)

    def overlaps(self, other):
        return (self.left < other.right and other.left < self.right
                and self.top < other.bottom and other.top < self.bottom)


SCREEN = Box("", 0, 0, WIDTH, HEIGHT)


class Browser:
    def __init__(self, commands, replies):
        self.commands, self.replies = commands, replies
        self.unread, self.sent, self.session = b"", 0, None
        target = self.send("Target.createTarget", url="about:blank")
        self.session = self.send("Target.attachToTarget", flatten=True, **target)["sessionId"]
        self.send("Page.enable")
        self.send("Emulation.setDeviceMetricsOverride", width=WIDTH, height=HEIGHT, deviceScaleFactor=1, mobile=False)

    def post(self, method, **params):
        self.sent += 1
        message = {"id": self.sent, "method": method, "params": params}
        if self.session:
            message["sessionId"] = self.session
        self.commands.write(json.dumps(message).encode() + b"\0")
        self.commands.flush()

    def wait_for(self, field, value):
        while True:
            while b"\0" not in self.unread:
                assert select.select([self.replies], [], [], PATIENCE_SECONDS)[0], "Chromium has hung"
                chunk = os.read(self.replies, 1 << 20)
                assert chunk, "Chromium has quit"
                self.unread += chunk
            text, self.unread = self.unread.split(b"\0", 1)
            message = json.loads(text)
            assert "error" not in message, message
            if message.get(field) == value:
                return message

    def send(self, method, **params):
        self.post(method, **params)
        return self.wait_for("id", self.sent)["result"]

    def call(self, function, *arguments):
        """Calls a JavaScript function in the open picture."""
        expression = f"({function})(...{json.dumps(arguments)})"
        reply = self.send("Runtime.evaluate", expression=expression, returnByValue=True, awaitPromise=True)
        assert "exceptionDetails" not in reply, reply
        return reply["result"].get("value")

    def open(self, path):
        """Waits for the picture to start playing by itself, and then pauses it."""
        self.post("Page.navigate", url=pathlib.Path(path).resolve().as_uri())
        self.wait_for_picture()

    def wait_for_picture(self):
        self.wait_for("method", "Page.loadEventFired")
        self.call("""async () => {
          while (document.documentElement.getCurrentTime() == 0) await new Promise(requestAnimationFrame)
          document.documentElement.pauseAnimations()
        }""")

    def click(self, x, y, count=1):
        """`count` is 2 for the second half of a double click. This doesn't wait for the effect."""
        for change in ("mousePressed", "mouseReleased"):
            self.post("Input.dispatchMouseEvent", type=change, x=x, y=y, button="left", clickCount=count)

    def settle(self):
        """Waits until the browser has dealt with the last thing that was posted, and drawn it."""
        self.wait_for("id", self.sent)
        self.call("async () => { for (const _ of [1, 2]) await new Promise(requestAnimationFrame) }")

    def frames(self, times):
        return self.call(FRAMES, list(times))

    def boxes(self, times, selector):
        """For each time, a Box for each element that isn't hidden. It stays paused at the last."""
        return [[Box(*box) for box in boxes] for boxes in self.call(BOXES, list(times), selector)]

    def pixels(self, boxes):
        """Takes a screenshot, and returns the red, green and blue of each pixel in each box."""
        for box in boxes:
            assert box.is_inside(SCREEN), f"{box} is off the screen"
            assert min(box.right - box.left, box.bottom - box.top) > 1, f"{box} is too thin to see"
        png = self.send("Page.captureScreenshot", optimizeForSpeed=True)["data"]
        crops = (json.loads(f"[{crop}]") for crop in self.call(CROP, png, boxes))
        return [list(zip(crop[0::4], crop[1::4], crop[2::4])) for crop in crops]

    def pixels_without(self, selector, boxes):
        self.call(SET_DISPLAY, selector, "none")
        pixels = self.pixels(boxes)
        self.call(SET_DISPLAY, selector, "")
        return pixels


@contextlib.contextmanager
def chromium():
    """Skips the whole script if this machine has no Chromium."""
    names = [os.environ.get("CHROME", "chromium"), "chromium-browser", "google-chrome"]
    program = next(filter(None, map(shutil.which, names)), None)
    if program is None:
        pathlib.Path(os.environ["SKIP_FILE"]).write_text("it needs Chromium, on the PATH or named by CHROME")
        sys.exit(0)

    its_input, commands = os.pipe()
    replies, its_output = os.pipe()

    def connect_pipes():
        """Chromium reads descriptor 3 and writes to 4, which either pipe may be using now."""
        moved = [fcntl.fcntl(end, fcntl.F_DUPFD_CLOEXEC, 5) for end in (its_input, its_output)]
        os.dup2(moved[0], 3)
        os.dup2(moved[1], 4)

    with tempfile.TemporaryDirectory(ignore_cleanup_errors=True) as profile:
        process = subprocess.Popen(
            [program, *FLAGS, f"--user-data-dir={profile}"],
            preexec_fn=connect_pipes,
            close_fds=False,
            stdout=subprocess.DEVNULL,
            stderr=subprocess.DEVNULL,
        )
        os.close(its_input)
        os.close(its_output)
        try:
            with open(commands, "wb") as pipe:  # Chromium quits when this closes.
                yield Browser(pipe, replies)
        finally:
            with contextlib.suppress(subprocess.TimeoutExpired):
                process.wait(10)
            process.kill()
