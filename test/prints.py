#!/usr/bin/env python3
"""Gives $PROGRAM marked logs: from real writers that print flat out, and the largest tangles."""
import collections
import json
import multiprocessing
import os
import subprocess

SECONDS = 120
SHAPES = """\
refund REFUND {writer} #{seq} order={hex:8} cents={digits}{cut}
tip TIP {writer} #{seq} len={length} memo={body}{cut}
pay PAY {writer} #{seq} memo={text}{cut}
note NOTE <{text}>{cut}
"""


def refund(writer, seq):
    return f"REFUND gw{writer} #{seq} order={writer * 7919 + seq:08x} cents={seq * 7 + writer}"


def print_refunds(writer, start):
    log = os.open("printed", os.O_WRONLY | os.O_APPEND | os.O_CREAT)
    start.wait(SECONDS)
    for seq in range(5000):
        os.write(log, refund(writer, seq).encode())
        os.write(log, b"\n")


def untangle(name, log=None):
    """Returns the messages without their newlines, in order of text, and a count of each reason."""
    if log is not None:
        with open(name, "w") as file:
            file.write(log)

    subprocess.run([os.environ["PROGRAM"], "--shapes", "shapes", "--out", f"{name}.out", "--finish",
                    ".", name], check=True, timeout=SECONDS)
    with open(f"{name}.out/messages.jsonl") as messages, open(f"{name}.out/scraps.jsonl") as scraps:
        return (sorted(json.loads(line)["text"][:-1] for line in messages),
                collections.Counter(json.loads(line)["reason"] for line in scraps))


if __name__ == "__main__":
    with open("shapes", "w") as shapes:
        shapes.write(SHAPES)

    start = multiprocessing.Barrier(4)
    writers = [multiprocessing.Process(target=print_refunds, args=(n, start)) for n in range(4)]
    for process in writers:
        process.start()
    for process in writers:
        process.join()
    assert untangle("printed") == (sorted(refund(n, s) for n in range(4) for s in range(5000)), {})

    # As many writers as the window has room for are all waiting at once.
    texts = [refund(writer, 1) for writer in range(22_000)]
    assert untangle("crowd", "".join(texts) + "\n" * len(texts)) == (sorted(texts), {})

    # One line is longer than the window, and only its last two texts get newlines.
    texts = [refund(writer, 1) for writer in range(30_000)]
    found, reasons = untangle("long", "".join(texts) + "\n\n")
    assert len(found) == 2 and texts[-1] in found and reasons == {"unfinished": len(texts) - 2}

    # Memos of nearly a window, which are all headers.
    memo = "TIP a #1 len=5 memo=" * 40_000
    texts = [refund(1, 1), f"TIP a #1 len={len(memo)} memo={memo}"]
    assert untangle("body", "".join(texts) + "\n\n") == (texts, {})
    assert untangle("text", "PAY a #1 memo=" * 40_000 + "\n") == ([], {"ambiguous": 40_000})
    log = "NOTE <a>" * 40_000 + texts[0] + "\n"
    assert untangle("notes", log) == (texts[:1], {"ambiguous": 40_000})
