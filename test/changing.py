#!/usr/bin/env python3
"""Rewrites a large file while $PROGRAM has it open, as an export would, and expects a refusal.

The program is stopped while the file is rewritten, so the machine's speed doesn't matter.
"""
import contextlib, os, signal, subprocess, sys, time

if not os.path.exists("/proc/self/fdinfo"):
    with open(os.environ["SKIP_FILE"], "w") as file:
        file.write("it needs /proc, to see which files the program has open")
    sys.exit()

names = [b"I%d" % at for at in range(1500)]
note = b"x" * 20_000  # This keeps the smaller files open for long enough to be seen.


def table(cell):
    rows = [name + (b"," + cell) * len(names) for name in names]
    return b"\n".join([b",".join([b"supplier"] + names)] + rows)


def ledger(row):
    return b"department,category,amount\n" + row * 10**6


def rules(industry):
    rows = [b"C%d,%s,100,%s\n" % (at, industry, note) for at in range(1500)]
    return b"category,industry,percent,note\n" + b"".join(rows)


def listing(emitted):
    rows = [b"%s,10000,%s,%s\n" % (name, emitted, note) for name in names]
    return b"industry,output,emissions_kg,note\n" + b"".join(rows)


old = {"i": listing(b"10000"), "p": table(b"1"), "s": ledger(b"A,C0,1.00\n"), "m": rules(b"I0")}
new = {"i": listing(b"20000"), "p": table(b"4"), "s": ledger(b"B,C0,2.00\n"), "m": rules(b"I1")}
command = [os.environ["PROGRAM"], "i", "p", "s", "--map", "m"]


def write(name, contents, mode="wb"):
    with open(name, mode) as file:
        file.write(contents)


def overwrite_a_tenth(name):
    write(name, new[name][: len(new[name]) // 10], "r+b")


def export_a_tenth_again(name):
    write(name, old[name][: old[name].index(b"\n", len(old[name]) // 10) + 1])


def has_open(process, name):
    folder, path = f"/proc/{process.pid}/fd", os.path.realpath(name)
    with contextlib.suppress(OSError):
        return any(os.readlink(f"{folder}/{number}") == path for number in os.listdir(folder))


def run_during(change, name):
    """Returns the outcome, or none if the program had closed the file before it could be stopped."""
    with subprocess.Popen(command, stdout=subprocess.PIPE, stderr=subprocess.PIPE) as process:
        while process.poll() is None and not has_open(process, name):
            time.sleep(0.0001)  # On one core, a busy loop would seldom get its turn in time.
        was_open = False
        if process.returncode is None:
            os.kill(process.pid, signal.SIGSTOP)
            os.waitid(os.P_PID, process.pid, os.WSTOPPED | os.WEXITED | os.WNOWAIT)
            was_open = has_open(process, name)
            if was_open:
                change(name)
            os.kill(process.pid, signal.SIGCONT)
        printed = process.communicate()
    write(name, old[name])
    return (process.returncode, *printed) if was_open else None


for name, contents in old.items():
    write(name, contents)
untouched = (0, subprocess.check_output(command), b"")

for name in "spmi":
    refusal = (2, b"", f"emissions: {name}: the file changed while it was being read\n".encode())
    for change in overwrite_a_tenth, export_a_tenth_again:
        # It may be stopped too late, when it has read all of the file and is about to close it.
        outcomes = (run_during(change, name) for _ in range(100))
        outcome = next((found for found in outcomes if found not in (None, untouched)), None)
        assert outcome == refusal, (name, change.__name__, outcome)
