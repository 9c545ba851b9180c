#!/usr/bin/env python3
"""Tries the gestures that a page test can't make, on the built site in Chromium.

A page test's list never glides, it has no pen, it never taps one place twice in half a second, and
it can't drag with a double click.
"""
import fcntl
import functools
import http.server
import json
import os
import shutil
import subprocess
import tempfile
import threading
import time

# Finds a control by its label or its text, or else anything by a selector.
FIND = """(name => [...document.querySelectorAll("button, input")]
  .find(it => (it.ariaLabel ?? it.innerText.trim()) == name) ?? document.querySelector(name))"""


class Files(http.server.SimpleHTTPRequestHandler):
    def log_message(self, *_):
        pass


class Phone:
    """A 390 x 844 touch screen, driven through Chromium's debugging pipe."""

    def __init__(self, profile, address):
        self.address = address
        program = os.environ.get("CHROME_PATH") or shutil.which("chromium")
        (its_input, commands), (replies, its_output) = os.pipe(), os.pipe()
        ends = [fcntl.fcntl(end, fcntl.F_DUPFD, 10) for end in (its_input, its_output)]
        self.process = subprocess.Popen(
            [program, "--headless", "--no-sandbox", "--remote-debugging-pipe",
             f"--user-data-dir={profile}"],
            preexec_fn=lambda: (os.dup2(ends[0], 3), os.dup2(ends[1], 4)),
            close_fds=False,
            stderr=subprocess.DEVNULL,
        )
        for end in [its_input, its_output, *ends]:
            os.close(end)
        self.commands, self.replies = commands, replies
        self.unread, self.count, self.context, self.session = b"", 0, None, {}

    def call(self, method, **params):
        self.count += 1
        command = {"id": self.count, "method": method, "params": params, **self.session}
        os.write(self.commands, json.dumps(command).encode() + b"\0")
        while True:
            while b"\0" not in self.unread:
                more = os.read(self.replies, 65536)
                assert more, "Chromium has gone"
                self.unread += more
            line, self.unread = self.unread.split(b"\0", 1)
            reply = json.loads(line)
            if reply.get("id") == self.count:
                assert "error" not in reply, reply
                return reply["result"]

    def visit_afresh(self):
        self.session = {}
        if self.context:
            self.call("Target.disposeBrowserContext", **self.context)
        self.context = self.call("Target.createBrowserContext")
        tab = self.call("Target.createTarget", url="about:blank", **self.context)
        self.session = self.call("Target.attachToTarget", flatten=True, **tab)
        self.call("Emulation.setDeviceMetricsOverride",
                  width=390, height=844, deviceScaleFactor=1, mobile=True)
        self.call("Emulation.setTouchEmulationEnabled", enabled=True, maxTouchPoints=5)
        self.call("Page.navigate", url=self.address)
        self.wait_for(".handle")

    def close(self):
        self.session = {}
        self.call("Browser.close")
        self.process.wait()

    def evaluate(self, code):
        answer = self.call("Runtime.evaluate", expression=code, returnByValue=True, awaitPromise=True)
        assert "exceptionDetails" not in answer, (code, answer)
        return answer["result"].get("value")

    def read(self, name, part):
        return self.evaluate(f"{FIND}({json.dumps(name)})?.{part}")

    def wait_for(self, name):
        deadline = time.time() + 60
        while not self.read(name, "isConnected"):
            assert time.time() < deadline, f"{name} never came"
            time.sleep(0.05)

    def settle(self):
        """Lets the page draw, and keeps the next press from making a double one."""
        time.sleep(0.6)
        self.evaluate("new Promise(done => requestAnimationFrame(() => requestAnimationFrame(done)))")

    def place(self, name, share=0.5):
        box = self.read(name, "getBoundingClientRect().toJSON()")
        return box["x"] + share * box["width"], box["y"] + box["height"] / 2

    def touch(self, kind, at, *places):
        """The time is given, so that a slow machine makes the same gesture."""
        points = [{"x": x, "y": y, "radiusX": 12, "radiusY": 12} for x, y in places]
        self.call("Input.dispatchTouchEvent", type=f"touch{kind}", touchPoints=points, timestamp=at)

    def tap_at(self, place, at):
        self.touch("Start", at, place)
        self.touch("End", at + 0.03)

    def tap(self, name):
        self.tap_at(self.place(name), time.time())
        self.settle()

    def double_tap(self, name, gap, drift=0):
        (x, y), start = self.place(name), time.time()
        self.tap_at((x, y), start)
        time.sleep(gap)
        self.tap_at((x + drift, y), start + 0.03 + gap)
        self.settle()

    def stroke(self, pointer, *places, count=1):
        moves = [("Moved", place) for place in places[1:]]
        for kind, (x, y) in [("Pressed", places[0]), *moves, ("Released", places[-1])]:
            self.call("Input.dispatchMouseEvent", type=f"mouse{kind}", x=x, y=y, pointerType=pointer,
                      button="left", buttons=int(kind != "Released"), clickCount=count)
        self.settle()

    def is_untouched(self):
        return self.read("Undo", "disabled") and self.evaluate("localStorage.day") is None


def open_assumptions(phone):
    phone.tap(".handle")
    phone.tap("Assumptions")


def touching_a_gliding_list_changes_nothing(phone):
    open_assumptions(phone)
    for delay in [0.05, 0.1, 0.15, 0.2, 0.25, 0.3, 0.4, 0.5]:
        phone.read("aside .contents", "scrollTo(0, 0)")
        start = time.time()
        phone.touch("Start", start, (15, 820))
        for step in range(1, 7):
            phone.touch("Move", start + step * 0.016, (15, 820 - step * 37))
        phone.touch("End", start + 0.1)
        time.sleep(delay)
        phone.tap_at((200, 700), time.time())
        phone.settle()
        assert phone.read("aside .contents", "scrollTop") > 0, "the list didn't move"
        assert phone.is_untouched(), f"a touch {delay} s after the flick changed the day"


def a_pen_moves_a_slider_only_by_sliding_along_it(phone):
    open_assumptions(phone)
    x, y = phone.place("Sprayer flow", 0.8)
    for stroke in [[(x, y)], [(x, y), (x + 3, y + 2)], [(x, y), (x + 6, y - 20), (x + 60, y - 40)]]:
        phone.stroke("pen", *stroke)
        assert phone.is_untouched() and phone.read("Sprayer flow", "value") == "35", stroke

    phone.stroke("pen", (x, y), (x + 20, y), phone.place("Sprayer flow", 1))
    assert phone.read("Sprayer flow, typed", "value") == "12.0"
    phone.tap("Undo")
    assert phone.read("Sprayer flow, typed", "value") == "3.5" and phone.read("Undo", "disabled")


def a_double_tap_on_the_drawer_only_opens_it(phone):
    phone.double_tap(".handle", 0.1)
    assert phone.read("Moose's rinse time, typed", "value") == "16.2" and phone.is_untouched()


def a_double_tap_adds_one_dog_as_she_entered_it(phone):
    for gap in [0.1, 0.15, 0.2, 0.25, 0.3]:
        phone.visit_afresh()
        phone.tap("Add a dog")
        phone.double_tap("Add to the round", gap)
        traits = phone.read(".cards li:nth-child(7):last-child .traits", "innerText")
        assert traits == "Medium, tidy\nsmooth coat", (gap, traits)


def a_double_tap_does_just_what_its_first_half_does(phone):
    for steps, control in [
        ([], ".handle"),
        ([".handle"], ".handle"),
        (["Add a dog"], "Cancel"),
        (["Plan my stops"], "Use this plan"),
    ]:
        results = []
        for is_double in [False, True]:
            phone.visit_afresh()
            for step in steps:
                phone.tap(step)
            if is_double:
                phone.double_tap(control, 0.4, drift=25)
            else:
                phone.tap(control)
            results.append((phone.read("body", "textContent"), phone.evaluate("localStorage.day")))
        assert results[0] == results[1], (steps, control)


def the_second_half_of_a_double_click_drags_no_card(phone):
    phone.tap("Plan my stops")
    x, y = phone.place("Close")
    drag = [(x + 20 * step, y - 8) for step in range(8)]
    phone.stroke("mouse", drag[0])
    phone.stroke("mouse", *drag, count=2)
    assert phone.is_untouched()
    phone.stroke("mouse", *drag)
    assert not phone.is_untouched(), "there's no card behind the button"


TESTS = [
    touching_a_gliding_list_changes_nothing,
    a_pen_moves_a_slider_only_by_sliding_along_it,
    a_double_tap_on_the_drawer_only_opens_it,
    a_double_tap_adds_one_dog_as_she_entered_it,
    a_double_tap_does_just_what_its_first_half_does,
    the_second_half_of_a_double_click_drags_no_card,
]


def main():
    files = functools.partial(Files, directory=os.environ["SITE"])
    server = http.server.ThreadingHTTPServer(("127.0.0.1", 0), files)
    threading.Thread(target=server.serve_forever, daemon=True).start()
    failures = 0
    with tempfile.TemporaryDirectory(ignore_cleanup_errors=True) as profile:
        phone = Phone(profile, f"http://127.0.0.1:{server.server_port}/")
        try:
            for test in TESTS:
                phone.visit_afresh()
                try:
                    test(phone)
                except AssertionError as failure:
                    print(f"FAILED {test.__name__}: {failure}")
                    failures += 1
        finally:
            phone.close()
    raise SystemExit(1 if failures else 0)


main()
