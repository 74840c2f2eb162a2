"""Opens the built site in a real Chromium, for what a page test can't see."""
import contextlib, fcntl, functools, http.server, json, os, shutil, signal, subprocess, sys
import tempfile, threading, time


def find_program():
    names = [os.environ.get("CHROME"), os.environ.get("CHROME_PATH")]
    names += ["chrome-headless-shell", "chromium", "chromium-browser", "google-chrome"]
    for name in filter(None, names):
        if shutil.which(name):
            return shutil.which(name)
    sys.exit("Chromium wasn't found. Put it on PATH, or set CHROME_PATH.")


class QuietHandler(http.server.SimpleHTTPRequestHandler):
    def log_message(self, *_):
        pass


@contextlib.contextmanager
def computer():
    """Serves the site, and gives a function that starts a browser. They all share one profile."""
    signal.signal(signal.SIGALRM, lambda *_: sys.exit("Chromium stopped answering."))
    signal.alarm(300)
    handler = functools.partial(QuietHandler, directory=os.environ["SITE"])
    server = http.server.ThreadingHTTPServer(("127.0.0.1", 0), handler)
    threading.Thread(target=server.serve_forever, daemon=True).start()
    with tempfile.TemporaryDirectory(ignore_cleanup_errors=True) as profile:
        yield lambda: Browser(profile, f"http://127.0.0.1:{server.server_port}/")


class Browser:
    """One tab. The end of its `with` block kills the browser, as a crash would."""

    def __init__(self, profile, address):
        self.address, self.session, self.calls = address, None, 0
        (theirs_in, ours_out), (ours_in, theirs_out) = os.pipe(), os.pipe()

        # Chromium takes commands on descriptor 3, and answers on 4.
        def connect():
            ends = [fcntl.fcntl(end, fcntl.F_DUPFD_CLOEXEC, 5) for end in (theirs_in, theirs_out)]
            os.dup2(ends[0], 3)
            os.dup2(ends[1], 4)

        flags = ["--headless", "--remote-debugging-pipe", "--disable-background-networking"]
        if os.environ.get("STET_NO_BROWSER_SANDBOX") == "1":
            flags.append("--no-sandbox")
        self.process = subprocess.Popen(
            [find_program(), *flags, f"--user-data-dir={profile}", "about:blank"],
            preexec_fn=connect, close_fds=False, start_new_session=True,
            stdout=subprocess.DEVNULL, stderr=subprocess.DEVNULL,
        )
        os.close(theirs_in)
        os.close(theirs_out)
        self.commands, self.answers, self.unread = open(ours_out, "wb"), ours_in, b""

    def __enter__(self):
        target = self.call("Target.createTarget", url="about:blank")["targetId"]
        self.session = self.call("Target.attachToTarget", targetId=target, flatten=True)["sessionId"]
        self.resize(1280, 900)
        return self

    def __exit__(self, *_):
        os.killpg(self.process.pid, signal.SIGKILL)
        self.process.wait()

    def call(self, method, **params):
        self.calls += 1
        command = {"id": self.calls, "method": method, "params": params}
        if self.session:
            command["sessionId"] = self.session
        self.commands.write(json.dumps(command).encode() + b"\0")
        self.commands.flush()
        while True:
            while b"\0" not in self.unread:
                self.unread += os.read(self.answers, 1 << 20) or sys.exit("Chromium has quit.")
            text, self.unread = self.unread.split(b"\0", 1)
            answer = json.loads(text)
            if answer.get("id") == self.calls:
                assert "error" not in answer, answer
                return answer["result"]

    def run(self, script):
        answer = self.call("Runtime.evaluate", expression=script,
                           awaitPromise=True, returnByValue=True, userGesture=True)
        assert "exceptionDetails" not in answer, (script, answer)
        return answer["result"].get("value")

    def wait_for(self, script, wanted=True):
        deadline = time.monotonic() + 30
        while (found := self.run(script)) != wanted:
            assert time.monotonic() < deadline, f"{script} gives {found!r}, and not {wanted!r}"
            time.sleep(0.05)

    def resize(self, width, height):
        self.call("Emulation.setDeviceMetricsOverride",
                  width=width, height=height, deviceScaleFactor=1, mobile=False)

    def box(self, selector):
        return self.run(f"document.querySelector({json.dumps(selector)}).getBoundingClientRect().toJSON()")

    def mouse(self, step, x, y, count=1, button="left", **details):
        self.call("Input.dispatchMouseEvent",
                  type=step, x=x, y=y, button=button, clickCount=count, **details)
        self.act("")

    def visit(self):
        self.call("Page.navigate", url=self.address)
        self.wait_for("document.querySelector('.trace') != null")

    def act(self, script):
        """Runs a script, and waits for the page to be drawn again."""
        self.run(script)
        self.run("new Promise(done => requestAnimationFrame(() => requestAnimationFrame(done)))")

    def click(self, label):
        self.act(f"""[...document.querySelectorAll('button')]
            .find(it => (it.ariaLabel ?? it.textContent.trim()) == {json.dumps(label)}).click()""")

    def open_example(self, title):
        self.visit()
        self.click("Library")
        self.click(f"Open {title}")

    def type(self, label, text):
        self.act(f"""{{
            const field = document.querySelector('[aria-label="{label}"]')
                ?? [...document.querySelectorAll('label')]
                    .find(it => it.textContent.startsWith({json.dumps(label)})).control
            field.value = {json.dumps(text)}
            for (const name of ['input', 'change']) field.dispatchEvent(new Event(name, {{ bubbles: true }}))
        }}""")
