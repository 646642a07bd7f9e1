"""Drives Chromium on the built site, for what page tests can't emulate."""
import base64, contextlib, functools, http.server, json, os, shutil, subprocess, tempfile
import threading, time


class QuietHandler(http.server.SimpleHTTPRequestHandler):
    def log_message(self, *_):
        pass


class Tab:
    def __init__(self, process):
        self.process, self.unread, self.sent, self.session = process, b"", 0, {}
        target = self.call("Target.createTarget", url="about:blank")
        self.session = self.call("Target.attachToTarget", flatten=True, **target)

    def call(self, method, **params):
        self.sent += 1
        message = {"id": self.sent, "method": method, "params": params, **self.session}
        self.process.stdin.write(json.dumps(message).encode() + b"\0")
        self.process.stdin.flush()
        while True:
            while b"\0" not in self.unread:
                piece = self.process.stdout.read1()
                assert piece, "Chromium has gone"
                self.unread += piece
            text, self.unread = self.unread.split(b"\0", 1)
            reply = json.loads(text)
            if reply.get("id") == self.sent:
                assert "error" not in reply, reply
                return reply["result"]

    def run(self, script):
        reply = self.call("Runtime.evaluate", expression=script, returnByValue=True, awaitPromise=True)
        assert "exceptionDetails" not in reply, reply
        return reply["result"].get("value")

    def wait_for(self, selector):
        deadline = time.monotonic() + 60
        while not self.run(f"document.querySelector({json.dumps(selector)}) !== null"):
            assert time.monotonic() < deadline, f"{selector} never came"
            time.sleep(0.05)

    def emulate(self, scheme, is_high_contrast):
        features = {
            "prefers-color-scheme": scheme,
            "forced-colors": "active" if is_high_contrast else "none",
        }
        listed = [{"name": name, "value": value} for name, value in features.items()]
        self.call("Emulation.setEmulatedMedia", features=listed)

    def colors(self, selector):
        """The red, green and blue that the screen has in the middle of each match."""
        picture = self.call("Page.captureScreenshot")["data"]
        return self.run("""(async (picture, selector) => {
          const bytes = Uint8Array.from(atob(picture), it => it.charCodeAt(0))
          const bitmap = await createImageBitmap(new Blob([bytes]))
          const pen = new OffscreenCanvas(bitmap.width, bitmap.height).getContext("2d")
          pen.drawImage(bitmap, 0, 0)
          return [...document.querySelectorAll(selector)].map(it => {
            const box = it.getBoundingClientRect()
            const pixel = pen.getImageData(box.x + box.width / 2, box.y + box.height / 2, 1, 1)
            return [...pixel.data].slice(0, 3)
          })
        })(%s, %s)""" % (json.dumps(picture), json.dumps(selector)))

    def print_without_backgrounds(self, inches):
        reply = self.call("Page.printToPDF", printBackground=False, paperWidth=inches, paperHeight=8)
        return base64.b64decode(reply["data"])

    def add_sheet(self, text):
        self.run("document.adoptedStyleSheets.push(new CSSStyleSheet());"
                 f"document.adoptedStyleSheets.at(-1).replaceSync({json.dumps(text)})")

    @contextlib.contextmanager
    def styled(self, selector, rule):
        self.add_sheet(f"{selector} {{ {rule} !important }}")
        yield
        self.run("void document.adoptedStyleSheets.pop()")


@contextlib.contextmanager
def open_site(width, height):
    handler = functools.partial(QuietHandler, directory=os.environ["SITE"])
    server = http.server.ThreadingHTTPServer(("127.0.0.1", 0), handler)
    threading.Thread(target=server.serve_forever, daemon=True).start()
    program = os.environ.get("CHROME_PATH") or shutil.which("chromium")
    assert program, "put Chromium on PATH, or name it in CHROME_PATH"
    with tempfile.TemporaryDirectory(ignore_cleanup_errors=True) as profile:
        # Chromium takes its orders on descriptor 3 and answers on 4. As root it can't use its sandbox.
        flags = ["--headless", "--remote-debugging-pipe", f"--user-data-dir={profile}"]
        flags += ["--no-sandbox"] if os.getuid() == 0 else []
        command = ["sh", "-c", 'exec "$@" 3<&0 4>&1 </dev/null >/dev/null 2>&1', "sh", program, *flags]
        with subprocess.Popen(command, stdin=subprocess.PIPE, stdout=subprocess.PIPE) as process:
            try:
                tab = Tab(process)
                tab.call("Emulation.setDeviceMetricsOverride",
                         width=width, height=height, deviceScaleFactor=1, mobile=False)
                tab.call("Page.navigate", url=f"http://127.0.0.1:{server.server_port}/")
                tab.wait_for(".verdict")

                # Otherwise a color could be read while it's fading from one mode's to another's.
                tab.add_sheet("* { transition: none !important }")
                yield tab
            finally:
                process.terminate()
