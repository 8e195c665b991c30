#!/usr/bin/env python3
"""Gives $PROGRAM very large files of odd shapes, some good and some not, by name and by a pipe.

A pipe goes straight to the plain readers. So the quick ones, which get the first try at a file,
must change nothing in the outcome, and add little to the time.
"""
import os, resource, subprocess

size = 200_000_000
good = {
    "industries": b"industry,output,emissions_kg\nSteel,100,200\nPower,200,600\n",
    "purchases": b"supplier,Steel,Power\nSteel,0,50\nPower,50,0\n",
    "spending": b"department,industry,amount\nWorks,Steel,700\n",
}
header = b"department,industry,amount,note\n"
row = b"Works,Steel,0.01," + b"x" * (size // 70_000) + b"\n"

# Each has a file, what it begins with, what's repeated to fill it, its end, and what's printed.
total, lone_cr = b"2,800        Total", b"a CR isn't followed by an LF"
shapes = [
    ("spending", header, row, b"", total),
    ("spending", header + b"Works,Steel,700,", b"x", b"\n", total),
    ("spending", header.replace(b"\n", b"\r"), row.replace(b"\n", b"\r"), b"", lone_cr),
    ("spending", header + b'Works,Steel,700,"', row, b"", b"a quote isn't closed"),
    ("purchases", b"", b"x", good["purchases"], total),
    ("purchases", b"supplier,Steel,Power\nSteel,0,50\nPower,", b" ", b"50,0\n", total),
    ("purchases", b"supplier,Steel,Power\n", b"Steel,0,50\r", b"", lone_cr),
]


def run(name, piped):
    """Returns the outcome, and the processor time, which depends little on the machine's load."""
    files = ["/dev/stdin" if piped and file == name else file for file in good]
    before = resource.getrusage(resource.RUSAGE_CHILDREN)
    done = subprocess.run([os.environ["PROGRAM"], *files], input=piped, capture_output=True)
    after = resource.getrusage(resource.RUSAGE_CHILDREN)
    printed = done.stdout + done.stderr.replace(b"/dev/stdin", name.encode())
    return (done.returncode, printed), after.ru_utime - before.ru_utime


for name, start, filling, end, expected in shapes:
    contents = start + filling * (70_000 if filling == row else size // len(filling)) + end
    for file, text in (good | {name: contents}).items():
        with open(file, "wb") as opened:
            opened.write(text)

    outcome, seconds = run(name, b"")
    plain_outcome, plain_seconds = run(name, contents)
    shape = f"{name} {contents[:60]}: {seconds:.1f} s, and {plain_seconds:.1f} s by a pipe"
    print(shape)
    assert outcome == plain_outcome, (shape, outcome, plain_outcome)
    assert outcome[0] == (0 if expected == total else 1) and expected in outcome[1], outcome
    assert seconds < 3 * plain_seconds + 2, shape
