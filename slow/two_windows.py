#!/usr/bin/env python3
"""Acts in two real Chromium windows at once, with the processor slowed, and checks the save.

A page test can't do this, since its windows take turns. Run it from the project's top:

    stet build && slow/two_windows.py
"""
import functools, http.server, json, os, subprocess, tempfile, threading, time

SITE = os.environ.get("SITE", "site/tmp/site")
WAIT = "wait_a_day"


class Browser:
    """Chromium with a fresh profile, spoken to over its debugging pipe."""

    def __init__(self):
        self.profile = tempfile.TemporaryDirectory(ignore_cleanup_errors=True)
        self.process = subprocess.Popen(
            ["sh", "-c", 'exec "$@" 3<&0 4>&1 </dev/null >/dev/null 2>&1', "sh",
             os.environ.get("CHROME_PATH", "chromium"), "--headless", "--no-sandbox",
             "--remote-debugging-pipe", f"--user-data-dir={self.profile.name}"],
            stdin=subprocess.PIPE, stdout=subprocess.PIPE, bufsize=0)
        self.sent, self.replies, self.unread = 0, {}, b""

    def __enter__(self):
        return self

    def __exit__(self, *_):
        self.send("Browser.close")
        self.process.wait(30)
        self.profile.cleanup()

    def send(self, method, session=None, **params):
        self.sent += 1
        message = {"id": self.sent, "method": method, "params": params}
        if session:
            message["sessionId"] = session
        self.process.stdin.write(json.dumps(message).encode() + b"\0")
        return self.sent

    def call(self, method, session=None, **params):
        number = self.send(method, session, **params)
        while number not in self.replies:
            more = self.process.stdout.read(1 << 16)
            assert more, "Chromium has gone"
            *messages, self.unread = (self.unread + more).split(b"\0")
            for message in map(json.loads, messages):
                self.replies[message.get("id")] = message
        reply = self.replies.pop(number)
        assert "result" in reply, reply
        return reply["result"]


class Window:
    def __init__(self, browser, address):
        target = browser.call("Target.createTarget", url="about:blank", newWindow=True)
        session = browser.call("Target.attachToTarget", flatten=True, **target)["sessionId"]
        self.send = functools.partial(browser.send, session=session)
        self.call = functools.partial(browser.call, session=session)
        self.call("Emulation.setDeviceMetricsOverride", width=1280, height=800,
                  deviceScaleFactor=1, mobile=False)
        self.call("Page.navigate", url=address)

    def run(self, script):
        return self.call("Runtime.evaluate", expression=script, returnByValue=True)["result"].get("value")

    def text(self, selector):
        return self.run(f"document.querySelector('{selector}')?.textContent")

    def until_day(self, day):
        """Waits for the day, and then for long enough to see whether it stays."""
        deadline = time.time() + 30
        while self.text(".day") != f"Day {day} of 42" and time.time() < deadline:
            time.sleep(0.1)
        time.sleep(1.5)
        assert self.text(".day") == f"Day {day} of 42", self.text(".day")

    def press(self, label, at=0):
        """Presses a button once the clock reads `at`, and doesn't wait for that."""
        self.send("Runtime.evaluate", expression=f"""setTimeout(() =>
            [...document.querySelectorAll('button')].find(b => b.textContent.trim() == '{label}').click(),
            Math.max(0, {at * 1000} - Date.now()))""")

    def rub(self):
        """Drags across the cheese for half a second.

        It keeps to one row of patches. A busy browser merges moves, which changes whether a stroke
        that clips a patch's corner dabs it.
        """
        box = self.run("document.querySelector('.easel').getBoundingClientRect().toJSON()")
        kinds = ["mousePressed"] + ["mouseMoved"] * 10 + ["mouseReleased"]
        for step, kind in enumerate(kinds):
            progress = min(step, 10) / 10
            self.send("Input.dispatchMouseEvent", type=kind, button="left", clickCount=1,
                      buttons=int(kind != "mouseReleased"),
                      x=box["x"] + box["width"] * (0.3 + 0.2 * progress),
                      y=box["y"] + box["height"] * (0.487 + 0.055 * progress))
            time.sleep(0.05)

    def deeds(self):
        return json.loads(self.run("localStorage['living-rind']"))["deeds"]


def open_windows(browser, deeds, count, slowdown):
    setup = Window(browser, f"{ADDRESS}/icon.svg")
    while setup.run("location.pathname") != "/icon.svg":
        time.sleep(0.05)
    setup.run(f"localStorage['living-rind'] = `{json.dumps({'seed': 5, 'deeds': deeds})}`")
    windows = [Window(browser, ADDRESS) for _ in range(count)]
    for window in windows:
        window.until_day(deeds.count(WAIT))
        window.call("Emulation.setCPUThrottlingRate", rate=slowdown)
    return windows


def pick_up_salt_for_indigo(window):
    window.press("Indigo")
    window.press("Salt")
    time.sleep(1.5)


def expect_everywhere(browser, windows, day, is_right):
    for window in windows:
        window.until_day(day)
    reopened = Window(browser, ADDRESS)
    reopened.until_day(day)
    for window in windows + [reopened]:
        assert is_right(window.deeds()), window.deeds()
        assert not window.text(".notice"), window.text(".notice")


def dabs_of_a_lone_stroke():
    with Browser() as browser:
        [window] = open_windows(browser, [], 1, 1)
        pick_up_salt_for_indigo(window)
        window.rub()
        time.sleep(1)
        return window.deeds()


def a_stroke_during_a_week(dabs):
    with Browser() as browser:
        first, second = open_windows(browser, [WAIT] * 28, 2, 4)
        pick_up_salt_for_indigo(second)
        first.press("A week")
        time.sleep(1)
        second.rub()
        expect_everywhere(browser, [first, second], 35,
                          lambda deeds: [deed for deed in deeds if deed != WAIT] == dabs)


def a_day_in_each(milliseconds_apart):
    with Browser() as browser:
        deeds = [{"keep_turned": ["blanche", True]}] + [WAIT] * 3
        first, second = open_windows(browser, deeds, 2, 1)
        start = time.time() + 0.5
        first.press("Wait a day", at=start)
        second.press("Wait a day", at=start + milliseconds_apart / 1000)
        expect_everywhere(browser, [first, second], 5, lambda saved: saved == deeds + [WAIT] * 2)


class Site(http.server.SimpleHTTPRequestHandler):
    def log_message(self, *_):
        pass


server = http.server.ThreadingHTTPServer(("127.0.0.1", 0), functools.partial(Site, directory=SITE))
threading.Thread(target=server.serve_forever, daemon=True).start()
ADDRESS = f"http://127.0.0.1:{server.server_port}"

if __name__ == "__main__":
    dabs = dabs_of_a_lone_stroke()
    assert len(dabs) >= 5, dabs
    cases = [(a_stroke_during_a_week, dabs)] * 4 + [(a_day_in_each, gap) for gap in (0, 5, 10, 20)]
    failures = 0
    for case, argument in cases:
        try:
            case(argument)
            print("passed:", case.__name__, flush=True)
        except AssertionError as error:
            failures += 1
            print("FAILED:", case.__name__, error, flush=True)
    raise SystemExit(failures > 0)
