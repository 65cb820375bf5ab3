#!/usr/bin/env python3
# Signals the built program, $PROGRAM, once it has accepted a saved draft. Simulated time doesn't
# pass while code computes, so only the real program can show how soon it answers.
import math
import os
import random
import signal
import subprocess
import tempfile
import time

SIGNALS = [signal.SIGINT, signal.SIGTERM, signal.SIGHUP]


# Measuring one rack that's near this crowd area takes about 10 ms for every 36 winds.
def slow_site(bearings):
    winds = "".join(f"wind from {bearing} speed 25\n" for bearing in bearings)
    turns = [i / 795.775 for i in range(5000)]
    corners = " ".join(f"{1000 * math.cos(t):.2f},{500 * math.sin(t) - 500:.2f}" for t in turns)
    return f"separation 50\n{winds}crowd lawn {corners}\n"


def rack(name, north, angle=0):
    return f"rack {name} at 0,{north} caliber 3 bearing 0 angle {angle}\n"


def wait_until(is_ready):
    deadline = time.monotonic() + 60
    while not is_ready():
        assert time.monotonic() < deadline, "the draft was never accepted"
        time.sleep(0.002)


# Starts a run whose editor saves the reply, and returns once the program has taken the draft back.
def start_and_correct(plan, reply, **streams):
    folder = tempfile.mkdtemp(dir=os.getcwd())
    drafts = f"{folder}/drafts"
    os.mkdir(drafts)
    for name, text in [("show", plan), ("reply", reply)]:
        with open(f"{folder}/{name}", "w") as file:
            file.write(text)

    process = subprocess.Popen(
        [os.environ["PROGRAM"], "show"],
        cwd=folder,
        env={**os.environ, "VISUAL": "touch opened; cp reply", "TMPDIR": drafts},
        stdin=subprocess.DEVNULL,
        text=True,
        start_new_session=True,
        # Whatever started this script may have had some of them ignored.
        preexec_fn=lambda: [signal.signal(each, signal.SIG_DFL) for each in SIGNALS],
        **streams,
    )
    wait_until(lambda: os.path.exists(f"{folder}/opened") and not os.listdir(drafts))
    return process


def expect_shown_at_once(plan, reply, delay, sent):
    process = start_and_correct(plan, reply, stdout=subprocess.PIPE, stderr=subprocess.PIPE)
    time.sleep(delay)
    process.send_signal(sent)
    sent_at = time.monotonic()
    layout, errors = process.communicate()
    wait = time.monotonic() - sent_at

    case = f"{sent.name} after {delay} s"
    shown = "".join(line for line in errors.splitlines(True) if line.startswith("rack "))
    assert shown == reply, f"{case}: the corrections weren't shown: {errors[-300:]}"
    assert wait < 1, f"{case}: the corrections took {wait:.1f} s to show"
    assert layout == "" and process.returncode == -sent, f"{case}: exit {process.returncode}"


# Only X fails, but the report on the other racks takes a long time.
others = "".join(rack(f"R{i}", 900) for i in range(1500))
long_report = slow_site(range(0, 360, 10)) + rack("X", 100) + others
for sent in SIGNALS:
    expect_shown_at_once(long_report, rack("X", 950), 1, sent)

# The wait may be in checking the corrections or in the report, and for one rack or for many. Each
# rack starts far away but too steep, which is quick to check, and is moved to where it isn't. The
# winds all blow away from the crowd, so it passes there.
draw = random.Random(1)
for corrected, passing, winds in [(1500, 0, 36), (20, 1500, 36), (1, 0, 54000), (1, 1, 54000)]:
    site = slow_site(draw.randrange(100, 260) for _ in range(winds))
    planned = "".join(rack(f"X{i}", 5000, angle=30) for i in range(corrected))
    planned += "".join(rack(f"R{i}", 900) for i in range(passing))
    reply = "".join(rack(f"X{i}", 300) for i in range(corrected))
    for sent in SIGNALS:
        for delay in [0, draw.randrange(500) / 1000]:
            expect_shown_at_once(site + planned, reply, delay, sent)

# Or it may be for a reader, as with `2>&1 | less`, who comes back well after the signal. These
# racks are more than the pipe holds, whether they're in the layout or are quoted as ignored.
others = "".join(rack(f"R{i}", 900) for i in range(50000))
plan = "separation 50\nspectators lawn -600,0 600,0\n" + others + rack("X", 100)
correction = rack("X", 950)
one_pipe = {"stdout": subprocess.PIPE, "stderr": subprocess.STDOUT}
runs = [
    (sent, ignored, start_and_correct(plan, ignored + correction, **one_pipe))
    for sent in SIGNALS
    for ignored in ["", others]
]
time.sleep(1)
for sent, _, process in runs:
    process.send_signal(sent)

time.sleep(7)
for sent, ignored, process in runs:
    output = process.communicate()[0]
    assert correction in output, f"{sent.name}: a slow reader wasn't shown the correction"
    quoted = output.count("mortars: ignored 'rack R")
    assert quoted == ignored.count("\n"), f"{sent.name}: {quoted} ignored lines were quoted"
    assert process.returncode == -sent, f"{sent.name}: exit {process.returncode}"
