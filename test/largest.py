#!/usr/bin/env python3
"""Plans the hardest kind of night with the built program, from a file with ten years of entries.

The night has 25 hours, the car needs the most that can be entered, and everything can be moved.
It's planned with no aim, and then with the last step but one, whose comparison plans the top step.
The only earlier charging is ten years back. Repeating it is just enough for this night, but not for
the next, where r has to work out whether a plan could do better.
"""
import datetime
import fcntl
import json
import os
import pty
import random
import select
import struct
import subprocess
import termios
import time

REDRAW = b"\x0c"  # Without Ctrl-L, only the cells that have changed are sent.

rng = random.Random(1)
end = datetime.datetime(2027, 11, 1)
hours = [f"{end - datetime.timedelta(hours=ago):%Y-%m-%dT%H}:00:00Z" for ago in range(87_600)]
household = {
    "home": {
        "fuse": 99.9,
        "car": {
            "charger": {"lowest": 1.4, "highest": 99.9},
            "stay": {"arrival": 12, "departure": 11},
            "need": 250,
            "is_continuous": True,
        },
        "heater": {"power": 2, "is_continuous": False},
        "dishwasher": {"power": 1.2, "is_continuous": False},
    },
    "tariff": {"steps": [{"from": kw, "fee": 130 + 30 * kw} for kw in (0, 2, 5, 10, 15, 20, 25)]},
    "prices": [[hour, rng.randrange(50, 250)] for hour in hours],
    "usage": [
        [hour, {"other": rng.randrange(30) / 10, "heater": i % 2 == 0, "dishwasher": i % 2 == 1}]
        for i, hour in enumerate(hours)
    ],
}
for _, usage in household["usage"][-34:-10]:  # The night from 3 November 2017.
    usage["car"] = 10.5
with open("large.json", "w") as file:
    json.dump(household, file)

command = [os.environ["PROGRAM"], "large.json", "--night", "2026-10-24"]
keyboard, terminal = pty.openpty()
fcntl.ioctl(terminal, termios.TIOCSWINSZ, struct.pack("4H", 24, 80, 0, 0))
mode_before = termios.tcgetattr(terminal)
program = subprocess.Popen(command, stdin=terminal, stdout=terminal)


def press(keys, expected):
    began, output = time.monotonic(), b""
    os.write(keyboard, keys)
    while expected not in output:
        assert select.select([keyboard], [], [], 120)[0], f"no {expected} in {output[-900:]}"
        output += os.read(keyboard, 65536)
    print(f"{expected.decode()}: {time.monotonic() - began:.2f} s")


try:
    press(b"", b"250.0 kWh short")
    press(b"]r", b"8.5 kWh short, and p can do better")  # Ctrl-L would clear this message.
    press(b"[\x1b[B" + REDRAW, b"rest of the home")
    press(b"p" + REDRAW, b"The car has its 250.0 kWh")
    press(b"\r\t\t\t" + b"\x1b[B" * 5 + b" p" + REDRAW, b"higher")
    press(b"\rr" + REDRAW, b"Repeats the charging from")
    press(b"\x1bq", b"to the bill")
    assert program.wait(60) == 0
finally:
    program.kill()

assert termios.tcgetattr(terminal) == mode_before, "the terminal wasn't put back"
assert b"The car has its 250.0 kWh" in subprocess.check_output(command + ["--timers"])
