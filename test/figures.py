#!/usr/bin/env python3
"""Measures README.md's figures on $PROGRAM, prints their table, and fails if one has got worse.

By hand, from an empty folder: PROGRAM=path/to/untangle path/to/figures.py
"""
import concurrent.futures
import json
import os
import random
import re
import subprocess
import sys
from dataclasses import dataclass

MESSAGES, BLOCK_SIZE, SHORT_WINDOW = 10_000, 4096, 5000
SHAPES = {
    "sealed": "PAY {writer} #{seq} len={length} cents={digits} memo={body} end={writer}#{seq}",
    "json": '{{"gw":"{writer}","seq":{seq},"order":"{hex:8}","cents":{digits}}}',
    "timed": "{digits:2}:{digits:2}:{digits:2} [{writer}] #{seq} cents={digits}",
    "memo": '{{"gw":"{writer}","seq":{seq},"cents":{digits},"memo":"{text}"}}',
    "loose": "PAY {word} cents={digits} memo={text}",
    "refund": "REFUND {writer} #{seq} order={hex:8} cents={digits}",
}

# Each of these is also marked as a print is, and as a writer that writes field by field.
FIELDS = {
    "refund": ["REFUND {writer} ", "#{seq} ", "order={hex:8} ", "cents={digits}"],
    "sealed": ["PAY {writer} ", "#{seq} ", "len={length} ", "cents={digits} ", "memo={body} ",
               "end={writer}#{seq}"],
    "loose": ["PAY {word} ", "cents={digits} ", "memo={text}"],
}
MEMOS = ["rent", "two teas", "invoice 4411", "card 4242", "taxi", ""]
JUNK = ["!! out of memory\n", "  at handle (gateway.js:12)\n"]

# No cut between fields comes sooner, since the start of a header could pass for part of a field.
# Only refund's is cut that short, to show what it costs.
FIRST_STOP = {"sealed": 4, "json": 1, "timed": 8, "memo": 7, "loose": 4, "refund": 6}

BETWEEN, ANYWHERE, BUFFERS = "between fields", "at any byte", "when a buffer fills"
PRINTS, FIELD_BY_FIELD = "before the newline", "after each field"


@dataclass
class Row:
    shape: str
    cuts: str
    least_repaired: float  # percent of the torn messages
    least_kept: float      # percent of the whole ones
    most_wrong: int
    writers: int = 3
    percent_torn: int = 8
    deaths: int = 0
    junk: int = 0     # lines, which may land in midline
    pauses: int = 0   # that outlast the window
    jumps: int = 0    # in a writer's numbers
    marks: str = ""   # where the shape says that the writers stop

    def template(self, places):
        """Returns the shape, with a mark at each of these places."""
        if places not in (PRINTS, FIELD_BY_FIELD):
            return SHAPES[self.shape]
        return ("" if places == PRINTS else "{cut}").join(FIELDS[self.shape]) + "{cut}"

    def troubles(self):
        counts = [(self.deaths, "deaths"), (self.junk, "lines of junk"),
                  (self.pauses, "pauses beyond the window"), (self.jumps, "jumps in numbers"),
                  (self.writers if self.writers != 3 else 0, "writers")]
        words = [f"{count} {what}" for count, what in counts if count]
        words += [f"{self.percent_torn}% cut"] * (self.percent_torn != 8)
        if self.marks:
            words.insert(0, "marks" if self.marks == self.cuts else f"marks only {self.marks}")
        return ", ".join(words)


# Each limit is a little worse than what was measured, but where nothing was wrong, nothing may be.
ROWS = [
    Row("sealed", BETWEEN, 81, 98, 0),
    Row("sealed", ANYWHERE, 91, 99, 0),
    Row("sealed", BUFFERS, 91, 99, 0),
    Row("json", BETWEEN, 31, 91, 0),
    Row("json", ANYWHERE, 86, 99, 10),
    Row("json", BUFFERS, 89, 99, 8),
    Row("timed", BETWEEN, 37, 92, 0),
    Row("timed", ANYWHERE, 80, 99, 14),
    Row("timed", BUFFERS, 44, 81, 7),
    Row("memo", BETWEEN, 20, 89, 0),
    Row("memo", ANYWHERE, 80, 98, 17),
    Row("memo", BUFFERS, 41, 97, 9),
    Row("loose", BETWEEN, 6, 79, 0),
    Row("loose", ANYWHERE, 67, 97, 34),
    Row("loose", BUFFERS, 22, 99, 33),
    Row("refund", BETWEEN, 20, 78, 0, percent_torn=20),
    Row("json", BETWEEN, 9, 56, 0, writers=8),
    Row("json", BUFFERS, 92, 99, 0, writers=8),
    Row("sealed", BETWEEN, 65, 94, 0, percent_torn=40),
    Row("sealed", ANYWHERE, 59, 81, 5, percent_torn=40),
    Row("json", BETWEEN, 24, 91, 0, deaths=5),
    Row("json", BETWEEN, 9, 90, 2, deaths=50),
    Row("memo", BETWEEN, 17, 89, 0, deaths=5),
    Row("json", BETWEEN, 22, 91, 0, deaths=5, junk=100),
    Row("sealed", BETWEEN, 75, 98, 0, junk=500),
    Row("json", BETWEEN, 24, 88, 0, junk=500),
    Row("memo", BETWEEN, 19, 84, 0, junk=500),
    Row("json", BETWEEN, 15, 72, 5, junk=2000, percent_torn=20),
    Row("json", BETWEEN, 28, 92, 0, pauses=50),
    Row("json", BETWEEN, 27, 90, 0, jumps=500),
    Row("json", BETWEEN, 20, 80, 0, jumps=2000, percent_torn=20),
    Row("memo", BETWEEN, 14, 74, 0, jumps=2000, percent_torn=20),
    Row("refund", PRINTS, 0, 11, 0, writers=4, percent_torn=100),
    Row("refund", PRINTS, 100, 100, 0, writers=4, percent_torn=100, marks=PRINTS),
    Row("refund", PRINTS, 100, 100, 0, writers=200, percent_torn=100, marks=PRINTS),
    Row("refund", PRINTS, 98, 100, 0, writers=4, percent_torn=100, marks=PRINTS, deaths=50),
    Row("sealed", PRINTS, 100, 100, 0, writers=4, percent_torn=100, marks=PRINTS),
    Row("loose", PRINTS, 0, 94, 0, marks=PRINTS),
    Row("refund", FIELD_BY_FIELD, 19, 90, 0),
    Row("refund", FIELD_BY_FIELD, 37, 93, 0, marks=FIELD_BY_FIELD),
    Row("refund", FIELD_BY_FIELD, 31, 80, 0, marks=FIELD_BY_FIELD, percent_torn=40),
    Row("refund", FIELD_BY_FIELD, 7, 88, 0, marks=FIELD_BY_FIELD, deaths=5),
    Row("sealed", FIELD_BY_FIELD, 73, 97, 0),
    Row("sealed", FIELD_BY_FIELD, 95, 99, 0, marks=FIELD_BY_FIELD),
    Row("sealed", FIELD_BY_FIELD, 86, 99, 0, marks=FIELD_BY_FIELD, percent_torn=40),
    Row("loose", FIELD_BY_FIELD, 1, 83, 0, marks=FIELD_BY_FIELD),
    Row("refund", FIELD_BY_FIELD, 13, 99, 16, marks=PRINTS),
    Row("refund", ANYWHERE, 0, 99, 20, marks=PRINTS),
]


def compose(row, name, seq, clock, rng):
    """Returns a message, and the places in it where its writer may stop."""
    memo = rng.choice(MEMOS)
    times = iter([clock // 3600 % 24, clock // 60 % 60, clock % 60])
    text, stops, marks = "", set(), []
    for part in re.findall(r"\{\{|\}\}|\{[^}]*\}|[A-Za-z0-9]+|.", row.template(row.cuts)):
        if part == "{cut}":
            marks.append(len(text))
        elif part == "{digits:2}":
            text += f"{next(times):02}"
        else:
            text += {
                "{{": "{", "}}": "}", "{writer}": name, "{word}": name, "{seq}": str(seq),
                "{length}": str(len(memo)), "{body}": memo, "{text}": memo,
                "{digits}": str(rng.randrange(100_000)), "{hex:8}": f"{rng.getrandbits(32):08x}",
            }.get(part, part)
        stops.add(len(text))
    return text + "\n", marks or sorted(stop for stop in stops if stop >= FIRST_STOP[row.shape])


def cut_log(row, rng):
    """Returns the writes of writers that take random turns, and their finished messages."""
    names = [f"gw{at}" for at in range(row.writers)]
    seqs = [rng.randrange(200) for _ in names]
    pending, wakes_at = [[] for _ in names], [0 for _ in names]
    dying, junk, pausing, jumping = (set(rng.sample(range(MESSAGES), count))
                                     for count in [row.deaths, row.junk, row.pauses, row.jumps])
    writes, written, size, number = [], [], 0, 0
    while number < MESSAGES or any(pending):
        awake = [at for at in range(row.writers) if wakes_at[at] <= size or number == MESSAGES]
        at = rng.choice(awake or range(row.writers))
        if not pending[at]:
            if number == MESSAGES:
                continue
            seqs[at] += rng.randrange(2, 100) if number in jumping else 1
            text, stops = compose(row, names[at], seqs[at], number // 20, rng)
            places = range(1, len(text)) if row.cuts == ANYWHERE else stops
            is_torn = rng.random() * 100 < row.percent_torn or number in dying or number in pausing
            count = min(rng.choice([1, 1, 1, 2, 3]), len(places)) if is_torn else 0
            ends = sorted(rng.sample(places, count))
            pending[at] = [text[a:b] for a, b in zip([0] + ends, ends + [len(text)])]
            if number in dying:
                if row.marks and pending[at][0] == text[:-1]:  # It may get another's newline.
                    written.append(text)
                pending[at], names[at], seqs[at] = pending[at][:1], f"gw{10 + number}", 0
            else:
                written.append(text)
            if number in pausing:
                wakes_at[at] = size + SHORT_WINDOW + len(text)
            if number in junk:
                writes.append(rng.choice(JUNK))
            number += 1
        writes.append(pending[at].pop(0))
        size += len(writes[-1])
    return writes, written


def buffered_log(row, rng):
    seqs = [rng.randrange(200) for _ in range(row.writers)]
    buffers, writes, written = [""] * row.writers, [], []
    for number in range(MESSAGES):
        at = rng.randrange(row.writers)
        seqs[at] += 1
        written.append(compose(row, f"gw{at}", seqs[at], number // 20, rng)[0])
        buffers[at] += written[-1]
        if len(buffers[at]) >= BLOCK_SIZE:
            writes.append(buffers[at][:BLOCK_SIZE])
            buffers[at] = buffers[at][BLOCK_SIZE:]
    return writes + buffers, written


def measure(index):
    """Returns a row's line in the table, and whether it's within its limits."""
    row, rng, folder = ROWS[index], random.Random(1), f"row{index}"
    writes, written = (buffered_log if row.cuts == BUFFERS else cut_log)(row, rng)
    log = "".join(writes)
    os.mkdir(folder)
    for name, text in [("log", log), ("shapes", f"kind {row.template(row.marks)}\n")]:
        with open(f"{folder}/{name}", "w") as file:
            file.write(text)

    window = ["--window", str(SHORT_WINDOW)] if row.pauses else []
    subprocess.run([os.environ["PROGRAM"], "--shapes", f"{folder}/shapes", "--out", f"{folder}/out",
                    "--finish", *window, folder, "log"], check=True)
    with open(f"{folder}/out/messages.jsonl") as file:
        found = [json.loads(line)["text"] for line in file]

    # A message is whole if nothing came between its first byte and its last.
    endings = {line[at:] for line in log.splitlines(True) for at in range(len(line))}
    whole = {text for text in written if text in endings}
    torn = set(written) - whole
    repaired, kept = (100 * len(some.intersection(found)) / len(some) for some in [torn, whole])
    wrong = sum(text not in whole and text not in torn for text in found)
    cells = [row.shape, row.cuts, row.troubles(), f"{repaired:.0f}%", f"{kept:.1f}%", str(wrong)]
    is_good = repaired >= row.least_repaired and kept >= row.least_kept and wrong <= row.most_wrong
    return f"| {' | '.join(cells)} |", is_good


if __name__ == "__main__":
    with concurrent.futures.ProcessPoolExecutor() as pool:
        results = list(pool.map(measure, range(len(ROWS))))
    for line, is_within_limits in results:
        print(line + ("" if is_within_limits else "  <- worse than its limits"))
    sys.exit(0 if all(is_within_limits for _, is_within_limits in results) else 1)
