#!/usr/bin/env python3
"""Gives $PROGRAM lines of 300 KB. Each takes seconds at most, unless time grows with the square."""
import concurrent.futures
import itertools
import json
import os
import subprocess

SIZE, SECONDS = 300_000, 60
SEALED = "pay PAY {writer} #{seq} len={length} cents={digits} memo={body} end={writer}#{seq}\n"
REFUND = "refund REFUND {writer} #{seq} order={hex:8} cents={digits}\n"


def pay(writer, memo):
    return f"PAY {writer} #1 len={len(memo)} cents=5 memo={memo} end={writer}#1\n"


# Each has shapes, and makes a message of a memo. Only a seal lets a memo quote a header.
KINDS = {
    "sealed": (SEALED + "note LOG {text} end\n", lambda memo: pay("a", memo)),
    "loose": ("note LOG {word} cents={digits} memo={text}\n",
              lambda memo: f"LOG a cents=5 memo={memo}\n"),
    "named": ("note LOG {text} {writer} {text}\n", lambda memo: f"LOG memo={memo} a b\n"),
}
MEMOS = {
    "word": "x" * SIZE,
    "words": "".join(f"w{at} " for at in range(SIZE // 7)),
    "headers": "LOG a cents=5 memo=" * (SIZE // 19),
}
OTHER = "REFUND b #1 order=0000cafe cents=1\n"
PLACES = {
    "whole": lambda line: line,
    "torn": lambda line: line[:12] + OTHER + line[12:],
    "after_death": lambda line: "REFUND " + pay("c", "taxi") + line[:12] + OTHER + line[12:],
}


def run(case):
    """Returns what went wrong, if anything did."""
    kind, memo, place = case
    name, line = "-".join(case), KINDS[kind][1](MEMOS[memo])
    shapes, log = KINDS[kind][0] + REFUND, PLACES[place](line)
    os.mkdir(name)
    for file_name, text in [("shapes", shapes), ("log", log)]:
        with open(f"{name}/{file_name}", "w") as file:
            file.write(text)

    try:
        subprocess.run([os.environ["PROGRAM"], "--shapes", f"{name}/shapes", "--out", f"{name}/out",
                        "--finish", name, "log"], check=True, timeout=SECONDS)
    except subprocess.TimeoutExpired:
        return f"{name} took over {SECONDS} s"

    with open(f"{name}/out/messages.jsonl") as file:
        is_found = any(json.loads(record)["text"] == line for record in file)
    is_sealed, is_whole = kind == "sealed", place == "whole"
    is_due = (is_sealed and is_whole) if memo == "headers" else (is_sealed or is_whole)
    return f"{name} wasn't found" if is_due and not is_found else None


if __name__ == "__main__":
    cases = itertools.product(KINDS, MEMOS, PLACES)
    with concurrent.futures.ThreadPoolExecutor(os.cpu_count()) as pool:
        problems = [problem for problem in pool.map(run, cases) if problem]
    assert not problems, problems
