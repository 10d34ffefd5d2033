#!/usr/bin/env python3
"""Plays the built page on other keyboard layouts.

A page test can say what a key types, but not where the key is, so this talks to Chromium itself.
"""
import contextlib
import functools
import http.server
import json
import os
import shutil
import subprocess
import tempfile
import threading
import time


class Files(http.server.SimpleHTTPRequestHandler):
    def log_message(self, *_):
        pass


class Tab:
    def __init__(self, chromium):
        self.chromium, self.session = chromium, {}
        target = self.call("Target.createTarget", url="about:blank")
        self.session = self.call("Target.attachToTarget", flatten=True, **target)
        still = {"name": "prefers-reduced-motion", "value": "reduce"}
        self.call("Emulation.setEmulatedMedia", features=[still])

    def call(self, method, **params):
        message = {"id": 1, "method": method, "params": params, **self.session}
        self.chromium.stdin.write(json.dumps(message).encode() + b"\0")
        self.chromium.stdin.flush()
        while True:
            line = bytearray()
            while (byte := self.chromium.stdout.read(1)) != b"\0":
                assert byte, "Chromium has stopped"
                line += byte
            reply = json.loads(line)
            if "id" in reply:
                return reply["result"]

    def texts(self, selector):
        script = f"[...document.querySelectorAll({json.dumps(selector)})].map(it => it.textContent)"
        return self.call("Runtime.evaluate", expression=script, returnByValue=True)["result"]["value"]

    def press(self, typed, code, modifiers=0):
        for kind in ["keyDown", "keyUp"]:
            self.call("Input.dispatchKeyEvent", type=kind, key=typed, code=code, modifiers=modifiers)

    def press_us(self, keys):
        for key in keys.split():
            self.press(key, f"Digit{key}" if key.isdigit() else f"Key{key.upper()}")

    def vases(self):
        count = len(self.texts(".vase"))
        return ", ".join(self.texts(f'[data-place="{place}"] .label')[0] for place in range(count))

    def expect(self, look, wanted, what):
        deadline = time.monotonic() + 20
        while (seen := look()) != wanted:
            assert time.monotonic() < deadline, f"{what}: expected {wanted}, and saw {seen}"
            time.sleep(0.02)


@contextlib.contextmanager
def first_order():
    files = functools.partial(Files, directory=os.environ["SITE"])
    server = http.server.ThreadingHTTPServer(("127.0.0.1", 0), files)
    threading.Thread(target=server.serve_forever, daemon=True).start()
    program = os.environ.get("CHROME_PATH") or shutil.which("chromium") or "google-chrome"
    with tempfile.TemporaryDirectory(ignore_cleanup_errors=True) as profile:
        # Chromium takes its orders on descriptor 3, and answers on 4.
        chromium = subprocess.Popen(
            ["sh", "-c", 'exec "$@" 3<&0 4>&1 >/dev/null 2>&1', "sh", program, "--headless",
             "--no-sandbox", "--remote-debugging-pipe", f"--user-data-dir={profile}"],
            stdin=subprocess.PIPE, stdout=subprocess.PIPE,
        )
        try:
            tab = Tab(chromium)
            # The page adds the order to its address once it's running.
            tab.call("Page.navigate", url=f"http://127.0.0.1:{server.server_port}/")
            query = lambda: tab.call("Runtime.evaluate", expression="location.search")["result"]
            tab.expect(lambda: query().get("value"), "?order=1", "opening")
            yield tab
        finally:
            chromium.terminate()
            chromium.wait()


def russian_pour_and_undo(tab):
    tab.press_us("1")
    tab.press("з", "KeyP")
    tab.press_us("2")
    tab.expect(tab.vases, "2 red, 7 red, 5 clear", "1 з 2")
    tab.press("г", "KeyU")
    tab.expect(tab.vases, "5 red, 5 clear, 5 clear", "г")


LETTERS = "purshlw"
ALT, CTRL, COMMAND, SHIFT = 1, 2, 4, 8

# What the keys in the places of those US letters type. Hindi and Thai have marks on some of them.
ALPHABETS = {
    "US": LETTERS,
    "Russian": "згкырдц",
    "Greek": "πθρσηλς",
    "Arabic": "حعقسامص",
    "Hindi": "जहीेपतै",
    "Thai": "ยีพห้สไ",
}


# Order 1 is then certain, with a vase in hand and a move to redo, so no two letters do the same.
SET_UP = "s 1 2 1 3 1 3 1 3 u 1"
VASES, VERDICT = "5 clear, 2 red, 5 clear", "Move 4 isn't ruled out."
HOLDING = "Holding 5 clear. Swap it with another vase, or pour it in."
FILLED = "Filled in 4 moves. It can't be done in fewer."
OUTCOMES = {
    "nothing": [VASES, HOLDING, VERDICT],
    "1": [VASES, "It's all on its way up. Any move will finish the order.", VERDICT],
    "p": [VASES, "Pouring 5 clear. Press the number of a vase that has room.", VERDICT],
    "u": ["5 clear, 3 red, 5 clear", "Pick up a vase.", VERDICT],
    "r": ["5 clear, 1 red, 5 clear", FILLED, ""],
    "s": ["5 red, 5 clear, 5 clear", "Pick up a vase.", VERDICT],
    "h": [VASES, "Any move will finish the order.", VERDICT],
    "l": ["2 red, 4 clear, 5 clear", FILLED, ""],
    "w": [VASES, HOLDING],
}


def expect_outcome(tab, outcome, typed, code, modifiers=0):
    def look():
        return [tab.vases()] + tab.texts(".counter p, .verdict")

    tab.press_us(SET_UP + ("" if tab.texts(".verdict") else " w"))
    tab.expect(look, OUTCOMES["nothing"], "setting up")
    tab.press(typed, code, modifiers)
    tab.call("Runtime.evaluate", expression="new Promise(requestAnimationFrame)", awaitPromise=True)
    tab.expect(look, OUTCOMES[outcome], f"{typed} on {code} with modifiers {modifiers}")


def every_letter_in_every_alphabet(tab):
    for alphabet in ALPHABETS.values():
        for letter, typed in zip(LETTERS, alphabet, strict=True):
            code = f"Key{letter.upper()}"
            expect_outcome(tab, letter, typed, code)
            expect_outcome(tab, letter, typed.upper(), code, SHIFT)

    # Armenian has letters on the numbers' keys, where a US layout has signs with Shift.
    expect_outcome(tab, "1", "է", "Digit1")
    expect_outcome(tab, "nothing", "Է", "Digit1", SHIFT)


def latin_letters_are_themselves(tab):
    # Dvorak moves the game's letters about.
    for letter, place in zip(LETTERS, "RFO;JP,"):
        code = {";": "Semicolon", ",": "Comma"}.get(place, f"Key{place}")
        expect_outcome(tab, letter, letter, code)
        expect_outcome(tab, letter, letter.upper(), code, SHIFT)

    # Other letters and signs are in those places on Dvorak, Turkish F, Bépo and French layouts.
    for typed, code in [("g", "KeyU"), (",", "KeyW"), ("ı", "KeyR"), ("é", "KeyW"), ("&", "Digit1")]:
        expect_outcome(tab, "nothing", typed, code)

    expect_outcome(tab, "1", "1", "Digit1", SHIFT)


def other_modifiers_are_left_alone(tab):
    for modifier in [ALT, CTRL, COMMAND]:
        for typed in "uг":
            expect_outcome(tab, "nothing", typed, "KeyU", modifier)

    expect_outcome(tab, "u", "z", "KeyZ", CTRL)
    expect_outcome(tab, "r", "Z", "KeyZ", CTRL | SHIFT)


with first_order() as page:
    russian_pour_and_undo(page)
    every_letter_in_every_alphabet(page)
    latin_letters_are_themselves(page)
    other_modifiers_are_left_alone(page)
