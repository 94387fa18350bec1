#!/usr/bin/env python3
"""Runs the built program, $PROGRAM, on years of a large hall's records, and kills it mid-morning.

To try another size, pass the number of workers and the number of days.
"""
import datetime
import fcntl
import json
import os
import pty
import select
import struct
import subprocess
import sys
import termios
import time

WORKERS, DAYS = map(int, sys.argv[1:] or (1000, 730))
JOBS, PLACES = 25, 10
COMMAND = [os.path.abspath(os.environ["PROGRAM"]), "records"]
FIRST_DATE = datetime.date(2020, 1, 1)

# After the history, W{FIRST} is first in line, with the hall's lowest hours.
ROUNDS, FIRST = divmod(DAYS * JOBS * PLACES, WORKERS)
LOWEST = ROUNDS * 8
HOURS = f"{LOWEST}.00"


def history():
    """Yields changes in which everyone accepts, so the work goes round the hall in order."""
    sent = 0
    for day in range(DAYS + 1):
        yield {"start_day": str(FIRST_DATE + datetime.timedelta(day))}
        for worker in range(WORKERS if day == 0 else 0):
            yield {"add_worker": [{"name": f"W{worker}"}, 0]}
        for job in range(JOBS):
            yield {"add_job": {"title": f"J{job}", "hours": 8, "places": PLACES}}
        for place in range(JOBS * PLACES if day < DAYS else 0):
            yield {"mark": [sent % WORKERS, place // PLACES, "accepted"]}
            sent += 1
        # Each day a ship is cancelled and a gang works late. Both are put back, to keep the order.
        if day < DAYS:
            gang = {"worker": (sent - 1) % WORKERS, "day": day, "job": JOBS - 1, "reason": "late"}
            yield {"cancel_job": {"job": 0, "show_up": 2, "reason": "fog"}}
            yield "take_back"
            yield {"correct_gang": {**gang, "hours": 10}}
            yield {"correct_gang": {**gang, "hours": 8}}


def history_with_long_leave():
    """One more member has been on leave since the first day. Their name is first in the list."""
    changes = list(history())
    changes.insert(1 + WORKERS, {"add_worker": [{"name": "Away", "is_on_leave": True}, 0]})
    return changes + [{"set_settings": {"newcomer": "lowest"}}]


def write_records(changes):
    os.mkdir("records")
    with open("records/journal.jsonl", "w") as journal:
        journal.writelines(json.dumps(change) + "\n" for change in changes)


def sheet_rows():
    """Returns the words of each line of the sheet for the history's last day."""
    with open(f"records/sheet-{FIRST_DATE + datetime.timedelta(DAYS)}.txt") as sheet:
        return [line.split() for line in sheet]


def sheet_text():
    return " ".join(word for row in sheet_rows() for word in row)


class Window:
    """The program on a terminal of its own. It's killed at the end of its `with` block."""

    def __init__(self):
        self.keyboard, terminal = pty.openpty()
        fcntl.ioctl(terminal, termios.TIOCSWINSZ, struct.pack("4H", 40, 120, 0, 0))
        self.program = subprocess.Popen(COMMAND, stdin=terminal, stdout=terminal)
        os.close(terminal)

    def press(self, keys, word):
        """Types the keys, and waits until the word is drawn."""
        began, output = time.monotonic(), b""
        os.write(self.keyboard, keys.encode())
        while word.encode() not in output:
            assert select.select([self.keyboard], [], [], 60)[0], (word, output)
            output += os.read(self.keyboard, 65536)
        print(f"{keys or 'start'!r}: {time.monotonic() - began:.3f} s")

    def __enter__(self):
        return self

    def __exit__(self, *_):
        self.program.kill()
        self.program.wait()


def ordinary_morning():
    """Each screen is used, a second window is refused, and a kill loses nothing."""
    write_records(history())
    with Window() as window:
        window.press("", "OFFER")
        second = subprocess.run(COMMAND, stdin=subprocess.DEVNULL, capture_output=True, timeout=60)
        assert second.returncode == 1 and b"already open" in second.stderr, second
        window.press("r", "marked")

    with Window() as window:
        window.press("", "OFFER")
        window.press("a", "marked")
        window.press("h", "close")
        window.press("\x1b", "OFFER")
        window.press("2", "Qualified")
        window.press("3", "happened")
        window.press("p", "ready")
        window.press("1\x1b[Be", "marked")
        window.press("\x1b[Bb", "hall.")
        window.press("2r", "retired")
        window.press("1n\x159999-01-01\r", "unfilled")
        window.press("y", "Saved")

    with open("records/journal.jsonl") as journal:
        kinds = [kind for line in journal.readlines()[-4:] for kind in json.loads(line)]
    assert kinds == ["mark", "come_back", "set_retired", "start_day"], kinds

    starts = [row[:3] for row in sheet_rows()]
    assert [f"W{FIRST}", HOURS, "Refused,"] in starts
    assert [f"W{FIRST + 1}", HOURS, "SENT,"] in starts


def whole_hall_on_one_job():
    """The whole hall is one gang, whose hours are corrected and whose job is then cancelled."""
    changes = list(history())
    changes.append({"edit_job": [0, {"title": "J0", "hours": 8, "places": WORKERS}]})
    changes += [{"mark": [(FIRST + place) % WORKERS, 0, "accepted"]} for place in range(WORKERS)]
    # Taking back this no-show selects its cell.
    changes.append({"no_show": [FIRST, 0]})
    write_records(changes)
    with Window() as window:
        window.press("", "no-show")
        window.press("u", "Taken")
        window.press("g", "Correct")
        window.press("10\rlate\r", "gang:")
        window.press("o", "no-show")
        window.press("k3\rfog\r", "cancelled")
        window.press("u", "Taken")
        window.press("k3\rfog\r", "cancelled")
        window.press("p", "ready")

    standings = [row for row in sheet_rows() if row[-1:] == ["J0"]]
    charges = sorted((row[3], float(row[2]) - float(row[1])) for row in standings)
    assert charges == [("no-show", 10)] + [("stood", 3)] * (WORKERS - 1), charges


def back_from_long_leave():
    """A member who missed the whole history is raised to the lowest hours."""
    write_records(history_with_long_leave())
    with Window() as window:
        window.press("", "OFFER")
        window.press("2\x1b[Al", HOURS + ".")
        window.press("h", "starting")
        window.press("\x1b", "Qualified")
        window.press("1p", "ready")

    text = sheet_text()
    assert f"Away: back from leave. Hours +{LOWEST}," in text and f"Away 0.00 {HOURS}" in text


def mistakes_put_right():
    """A refusal is excused, a job is renamed and needs a Turkish skill, and a raise is offset."""
    changes = history_with_long_leave()
    changes.append({"edit_worker": [FIRST, {"name": "Işık", "skills": ["vinç"]}]})
    # Taking back the second of these marks selects the member's row.
    changes += [{"mark": [FIRST, 0, "refused"]}, {"mark": [FIRST, 1, "excused"]}]
    changes.append({"end_leave": WORKERS})
    write_records(changes)
    with Window() as window:
        window.press("", "OFFER")
        window.press("u", "Taken")
        window.press("\x1b[Dc\x1b[C\x1b[C\r\rdoctor\r", HOURS + ".")
        window.press("\x1b[C\r\x15Gantry one\x1b\x7f2\rVİNÇ\r\r\r", "Saved")
        window.press("a", "accepted")
        window.press("wIŞIK\r\r", "Another")
        window.press("\x1b", "OFFER")
        window.press(f"2\x1b[Hc\x15-{HOURS}\rwrong date\r", "now")
        window.press("1p", "ready")

    text = sheet_text()
    assert f"Işık {HOURS} {LOWEST + 8}.00 excused J0; accepted Gantry 2" in text
    assert "Away 0.00 0.00" in text


# Each scenario has a folder of its own, so that it can't read another's sheet.
top = os.getcwd()
for scenario in ordinary_morning, whole_hall_on_one_job, back_from_long_leave, mistakes_put_right:
    print(scenario.__name__)
    folder = os.path.join(top, scenario.__name__)
    os.mkdir(folder)
    os.chdir(folder)
    scenario()
