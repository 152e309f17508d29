"""Opens the built site in Chromium, and drives it over the DevTools pipe."""
import contextlib
import fcntl
import functools
import http.server
import json
import os
import select
import shutil
import subprocess
import tempfile
import threading
import time

PATIENCE_SECONDS = 60

# The page gets a frame only when a check asks for one, so a slow machine plays the same game.
FRAMES_ON_DEMAND = """
{
  const waiting = new Map()
  let now = 0, last_id = 0
  window.requestAnimationFrame = callback => { waiting.set(++last_id, callback); return last_id }
  window.cancelAnimationFrame = id => waiting.delete(id)
  window.run_frames = async (count, ms = 100) => {
    for (let frame = 0; frame < count; frame++) {
      const due = [...waiting.values()]
      waiting.clear()
      now += ms
      for (const callback of due) callback(now)
      await scheduler.postTask(() => {})
    }
  }
}
"""


class QuietFiles(http.server.SimpleHTTPRequestHandler):
    def log_message(self, *_):
        pass


class Page:
    def __init__(self, requests, replies):
        self.requests, self.replies = requests, replies
        self.unread, self.last_id, self.session = b"", 0, {}

    def call(self, method, **params):
        self.last_id += 1
        request = {"id": self.last_id, "method": method, "params": params, **self.session}
        os.write(self.requests, json.dumps(request).encode() + b"\0")
        while True:
            while b"\0" not in self.unread:
                assert select.select([self.replies], [], [], PATIENCE_SECONDS)[0], "Chromium hung"
                more = os.read(self.replies, 65536)
                assert more, "Chromium ended"
                self.unread += more
            text, self.unread = self.unread.split(b"\0", 1)
            reply = json.loads(text)
            if reply.get("id") == self.last_id:
                assert "result" in reply, reply
                return reply["result"]

    def run(self, script):
        reply = self.call("Runtime.evaluate", expression=script, returnByValue=True, awaitPromise=True)
        assert "exceptionDetails" not in reply, reply
        return reply["result"].get("value")

    def wait_for(self, condition):
        deadline = time.monotonic() + PATIENCE_SECONDS
        while not self.run(f"Boolean({condition})"):
            assert time.monotonic() < deadline, f"this never came true: {condition}"
            time.sleep(0.02)

    def emulate_media(self, features):
        self.call("Emulation.setEmulatedMedia", features=[{"name": k, "value": v} for k, v in features.items()])

    def resize(self, width, height, scale=1):
        self.call(
            "Emulation.setDeviceMetricsOverride",
            width=width, height=height, deviceScaleFactor=scale, mobile=False,
        )
        self.wait_for(f"innerWidth == {width} && innerHeight == {height}")

    def play(self, seconds):
        self.run(f"run_frames({round(seconds * 10)})")

    def key_down(self, key):
        self.call("Input.dispatchKeyEvent", type="keyDown", key=key, text=key)

    def key_up(self, key):
        self.call("Input.dispatchKeyEvent", type="keyUp", key=key)

    def press(self, key):
        self.key_down(key)
        self.key_up(key)


def find_chromium():
    names = [os.environ.get("CHROME"), os.environ.get("CHROME_PATH"), "chromium", "google-chrome"]
    found = [name for name in names if name and shutil.which(name)]
    assert found, "this needs Chromium on the PATH, or in CHROME_PATH"
    return found[0]


@contextlib.contextmanager
def open_page(setup=""):
    """The page on a small phone. `setup` is a script to run before the page's own."""
    files = functools.partial(QuietFiles, directory=os.environ["SITE"])
    (its_input, requests), (replies, its_output) = os.pipe(), os.pipe()

    def connect_pipes():  # Chromium reads descriptor 3, and writes 4.
        copies = [fcntl.fcntl(end, fcntl.F_DUPFD, 5) for end in (its_input, its_output)]
        for number, end in enumerate(copies, start=3):
            os.dup2(end, number)

    with (
        http.server.ThreadingHTTPServer(("127.0.0.1", 0), files) as server,
        tempfile.TemporaryDirectory(ignore_cleanup_errors=True) as profile,
    ):
        flags = "--headless --no-sandbox --mute-audio --disable-background-networking"
        browser = subprocess.Popen(
            [find_chromium(), *flags.split(), "--remote-debugging-pipe", f"--user-data-dir={profile}"],
            preexec_fn=connect_pipes,
            close_fds=False,
            stdout=subprocess.DEVNULL,
            stderr=subprocess.DEVNULL,
        )
        threading.Thread(target=server.serve_forever).start()
        try:
            page = Page(requests, replies)
            tab = page.call("Target.createTarget", url="about:blank")
            page.session = page.call("Target.attachToTarget", **tab, flatten=True)
            page.call("Page.enable")
            page.call(
                "Emulation.setDeviceMetricsOverride",
                width=320, height=640, deviceScaleFactor=1, mobile=True,
            )
            page.call("Page.addScriptToEvaluateOnNewDocument", source=FRAMES_ON_DEMAND + setup)
            page.call("Page.navigate", url=f"http://127.0.0.1:{server.server_port}/")
            yield page
        finally:
            server.shutdown()
            browser.terminate()
            browser.wait()
