#!/usr/bin/env python3
"""Runs the built program, $PROGRAM, on years of a large hall's records, and kills it mid-morning.

To try another size, pass the number of workers and the number of days.
"""
import datetime
import fcntl
import json
import os
import pty
import select
import struct
import subprocess
import sys
import termios
import time

WORKERS, DAYS = map(int, sys.argv[1:] or (1000, 730))
JOBS, PLACES = 25, 10
COMMAND = [os.environ["PROGRAM"], "records"]
FIRST_DATE = datetime.date(2020, 1, 1)


def history():
    """Yields changes in which everyone accepts, so the work goes round the hall in order."""
    sent = 0
    for day in range(DAYS + 1):
        yield {"start_day": str(FIRST_DATE + datetime.timedelta(day))}
        for worker in range(WORKERS if day == 0 else 0):
            yield {"add_worker": [{"name": f"W{worker}"}, 0]}
        for job in range(JOBS):
            yield {"add_job": {"title": f"J{job}", "hours": 8, "places": PLACES}}
        for place in range(JOBS * PLACES if day < DAYS else 0):
            yield {"mark": [sent % WORKERS, place // PLACES, "accepted"]}
            sent += 1
        # Each day a ship is cancelled and a gang works late. Both are put back, to keep the order.
        if day < DAYS:
            gang = {"worker": (sent - 1) % WORKERS, "day": day, "job": JOBS - 1, "reason": "late"}
            yield {"cancel_job": {"job": 0, "show_up": 2, "reason": "fog"}}
            yield "take_back"
            yield {"correct_gang": {**gang, "hours": 10}}
            yield {"correct_gang": {**gang, "hours": 8}}


class Window:
    def __init__(self):
        self.keyboard, terminal = pty.openpty()
        fcntl.ioctl(terminal, termios.TIOCSWINSZ, struct.pack("4H", 40, 120, 0, 0))
        self.program = subprocess.Popen(COMMAND, stdin=terminal, stdout=terminal)
        os.close(terminal)

    def press(self, keys, word):
        """Types the keys, and waits until the word is drawn."""
        began, output = time.monotonic(), b""
        os.write(self.keyboard, keys.encode())
        while word.encode() not in output:
            assert select.select([self.keyboard], [], [], 60)[0], (word, output)
            output += os.read(self.keyboard, 65536)
        print(f"{keys or 'start'!r}: {time.monotonic() - began:.3f} s")

    def kill(self):
        self.program.kill()
        self.program.wait()


os.mkdir("records")
with open("records/journal.jsonl", "w") as journal:
    journal.writelines(json.dumps(change) + "\n" for change in history())

window = Window()
try:
    window.press("", "OFFER")
    second = subprocess.run(COMMAND, stdin=subprocess.DEVNULL, capture_output=True, timeout=60)
    assert second.returncode == 1 and b"already open" in second.stderr, second
    window.press("r", "marked")
finally:
    window.kill()

window = Window()
try:
    window.press("", "OFFER")
    window.press("a", "marked")
    window.press("h", "close")
    window.press("\x1b", "OFFER")
    window.press("2", "Qualified")
    window.press("3", "happened")
    window.press("p", "ready")
    window.press("1\x1b[Be", "marked")
    window.press("\x1b[Bb", "hall.")
    window.press("2r", "retired")
    window.press("1n\x159999-01-01\r", "unfilled")
    window.press("y", "Saved")
finally:
    window.kill()

with open("records/journal.jsonl") as journal:
    kinds = [kind for line in journal.readlines()[-4:] for kind in json.loads(line)]
assert kinds == ["mark", "come_back", "set_retired", "start_day"], kinds

with open(f"records/sheet-{FIRST_DATE + datetime.timedelta(DAYS)}.txt") as sheet:
    rows = [line.split() for line in sheet]
rounds, first = divmod(DAYS * JOBS * PLACES, WORKERS)
hours = f"{rounds * 8}.00"
assert [f"W{first}", hours, "Refused,"] in [row[:3] for row in rows]
assert [f"W{first + 1}", hours, "SENT,"] in [row[:3] for row in rows]

# On another last day, the whole hall is sent to one job. Taking back a no-show selects that cell.
with open("records/journal.jsonl", "w") as journal:
    changes = list(history())
    changes.append({"edit_job": [0, {"title": "J0", "hours": 8, "places": WORKERS}]})
    changes += [{"mark": [(first + place) % WORKERS, 0, "accepted"]} for place in range(WORKERS)]
    changes.append({"no_show": [first, 0]})
    journal.writelines(json.dumps(change) + "\n" for change in changes)

window = Window()
try:
    window.press("", "no-show")
    window.press("u", "Taken")
    window.press("g", "Correct")
    window.press("10\rlate\r", "gang:")
    window.press("o", "no-show")
    window.press("k3\rfog\r", "cancelled")
    window.press("u", "Taken")
    window.press("k3\rfog\r", "cancelled")
    window.press("p", "ready")
finally:
    window.kill()

with open(f"records/sheet-{FIRST_DATE + datetime.timedelta(DAYS)}.txt") as sheet:
    standings = [line.split() for line in sheet if line.endswith(" J0\n")]
charges = sorted((row[3], float(row[2]) - float(row[1])) for row in standings)
assert charges == [("no-show", 10)] + [("stood", 3)] * (WORKERS - 1), charges

# One more member has been on leave since the first day. Their name is the first in the list.
with open("records/journal.jsonl", "w") as journal:
    changes = list(history())
    changes.insert(1 + WORKERS, {"add_worker": [{"name": "Away", "is_on_leave": True}, 0]})
    changes.append({"set_settings": {"newcomer": "lowest"}})
    journal.writelines(json.dumps(change) + "\n" for change in changes)

window = Window()
try:
    window.press("", "OFFER")
    window.press("2\x1b[Al", hours + ".")
    window.press("h", "starting")
    window.press("\x1b", "Qualified")
    window.press("1p", "ready")
finally:
    window.kill()

with open(f"records/sheet-{FIRST_DATE + datetime.timedelta(DAYS)}.txt") as sheet:
    text = " ".join(sheet.read().split())
assert f"Away: back from leave. Hours +{rounds * 8}," in text and f"Away 0.00 {hours}" in text

# That member's raise is offset. Another's refusal is excused, and they then take a job that's
# renamed and needs their skill in Turkish capitals. Taking back their second mark selects their row.
with open("records/journal.jsonl", "w") as journal:
    changes.append({"edit_worker": [first, {"name": "Işık", "skills": ["vinç"]}]})
    changes += [{"mark": [first, 0, "refused"]}, {"mark": [first, 1, "excused"]}]
    changes.append({"end_leave": WORKERS})
    journal.writelines(json.dumps(change) + "\n" for change in changes)

window = Window()
try:
    window.press("", "OFFER")
    window.press("u", "Taken")
    window.press("\x1b[Dc\x1b[C\x1b[C\r\rdoctor\r", hours + ".")
    window.press("\x1b[C\r\x15Gantry one\x1b\x7f2\rVİNÇ\r\r\r", "Saved")
    window.press("a", "accepted")
    window.press("wIŞIK\r\r", "Another")
    window.press("\x1b", "OFFER")
    window.press(f"2\x1b[Hc\x15-{hours}\rwrong date\r", "now")
    window.press("1p", "ready")
finally:
    window.kill()

with open(f"records/sheet-{FIRST_DATE + datetime.timedelta(DAYS)}.txt") as sheet:
    text = " ".join(sheet.read().split())
assert f"Işık {hours} {rounds * 8 + 8}.00 excused J0; accepted Gantry 2" in text
assert "Away 0.00 0.00" in text
