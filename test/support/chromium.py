"""Opens the built page in Chromium, under settings that Stet's own page tests can't make."""
import contextlib
import fcntl
import functools
import http.server
import json
import os
import shutil
import signal
import subprocess
import sys
import tempfile
import threading

LONGEST_VISIT = 300  # Seconds.


class QuietHandler(http.server.SimpleHTTPRequestHandler):
    def log_message(self, *_):
        pass


class Tab:
    """Speaks the DevTools protocol over a pair of pipes."""

    def __init__(self, commands, replies, address):
        self.commands, self.replies, self.address = commands, replies, address
        self.unread, self.sent, self.session = b"", 0, {}
        target = self.send("Target.createTarget", url="about:blank")
        self.session = self.send("Target.attachToTarget", flatten=True, **target)
        self.send("Page.enable")

    def send(self, method, **params):
        self.sent += 1
        message = {"id": self.sent, "method": method, "params": params, **self.session}
        self.commands.write(json.dumps(message).encode() + b"\0")
        self.commands.flush()
        reply = self.wait_for("id", self.sent)
        assert "error" not in reply, (method, reply)
        return reply["result"]

    def wait_for(self, key, value):
        while True:
            while b"\0" not in self.unread:
                chunk = self.replies.read1(1 << 20)
                assert chunk, "Chromium has stopped"
                self.unread += chunk
            text, self.unread = self.unread.split(b"\0", 1)
            message = json.loads(text)
            if message.get(key) == value:
                return message

    def evaluate(self, script):
        reply = self.send("Runtime.evaluate", expression=script, awaitPromise=True, returnByValue=True)
        assert "exceptionDetails" not in reply, (script, reply)
        return reply["result"].get("value")

    def settle(self):
        """The strip measures itself in one frame, and is laid out again in the next."""
        self.evaluate("""(async () => {
            for (let i = 0; i < 3 || !document.querySelector('.plot'); i++) await new Promise(requestAnimationFrame);
            document.getAnimations().forEach(animation => animation.cancel());
        })()""")

    def start_afresh(self):
        self.send("Storage.clearDataForOrigin", origin=self.address, storageTypes="local_storage")
        self.send("Page.navigate", url=self.address)
        self.wait_for("method", "Page.loadEventFired")
        self.settle()

    def resize(self, width, height=800):
        self.send("Emulation.setDeviceMetricsOverride", width=width, height=height, deviceScaleFactor=1, mobile=False)
        self.settle()

    def click(self, label):
        self.evaluate(f"""[...document.querySelectorAll('button')]
            .find(button => (button.ariaLabel ?? button.textContent.trim()) == {json.dumps(label)}).click()""")
        self.settle()

    def type(self, selector, text):
        self.evaluate(f"{{ const field = document.querySelector({json.dumps(selector)}); field.focus(); field.select() }}")
        self.send("Input.insertText", text=text)
        self.settle()

    def answer(self, time):
        self.type("#mark", time)
        self.click("Check and show counters")

    def enter(self, log, leg="2h42"):
        """Enters a day for Ines. In the log, a slash stands for a new line."""
        self.click("Enter a day")
        for place, text in enumerate(["Ines", "Corby", leg], 1):
            self.type(f".particulars label:nth-child({place}) input", text)
        self.type("#duty-log", log.replace(" / ", "\n"))
        self.click("Use this day")
        assert not self.boxes("dialog"), log

    def boxes(self, selector):
        """Each match's text, and its left, top, right and bottom on the page."""
        return self.evaluate(f"""[...document.querySelectorAll({json.dumps(selector)})].map(element => {{
            const box = element.getBoundingClientRect();
            return {{text: element.textContent || element.id, left: box.left + scrollX, top: box.top + scrollY,
                right: box.right + scrollX, bottom: box.bottom + scrollY}};
        }})""")


def overlap(a, b):
    return (min(a["right"], b["right"]) - max(a["left"], b["left"]) > 0.5
            and min(a["bottom"], b["bottom"]) - max(a["top"], b["top"]) > 0.5)


@contextlib.contextmanager
def open_page(font_size=16, minimum_font_size=0):
    names = [os.environ.get("CHROME_PATH"), os.environ.get("CHROME"), "chromium", "chromium-browser", "google-chrome"]
    program = next(filter(None, map(shutil.which, filter(None, names))), None) or sys.exit("This needs Chromium.")
    signal.signal(signal.SIGALRM, lambda *_: sys.exit("Chromium took too long."))
    signal.alarm(LONGEST_VISIT)
    handler = functools.partial(QuietHandler, directory=os.environ["SITE"])
    (its_input, commands), (replies, its_output) = os.pipe(), os.pipe()

    # Chromium reads commands from descriptor 3, and replies on 4.
    def connect_pipes():
        for number, end in enumerate([fcntl.fcntl(end, fcntl.F_DUPFD, 10) for end in (its_input, its_output)], 3):
            os.dup2(end, number)

    with tempfile.TemporaryDirectory(ignore_cleanup_errors=True) as profile:
        browser = subprocess.Popen(
            [program, "--headless", "--no-sandbox", "--remote-debugging-pipe", f"--user-data-dir={profile}",
             "--disable-background-networking",
             f"--blink-settings=defaultFontSize={font_size},minimumFontSize={minimum_font_size}"],
            preexec_fn=connect_pipes, close_fds=False, stdout=subprocess.DEVNULL, stderr=subprocess.DEVNULL)
        os.close(its_input)
        os.close(its_output)
        server = http.server.ThreadingHTTPServer(("127.0.0.1", 0), handler)
        threading.Thread(target=server.serve_forever, daemon=True).start()
        try:
            tab = Tab(open(commands, "wb"), open(replies, "rb"), f"http://127.0.0.1:{server.server_port}")
            tab.start_afresh()
            yield tab
        finally:
            browser.terminate()
            browser.wait()
            server.shutdown()
            server.server_close()
