#!/usr/bin/env python3
"""Gives $PROGRAM lines of 300 KB. Each takes seconds at most, unless time grows with the square."""
import concurrent.futures
import os
import subprocess

SIZE, SECONDS = 300_000, 60
SEALED = "pay PAY {writer} #{seq} len={length} cents={digits} memo={body} end={writer}#{seq}\n"
REFUND = "refund REFUND {writer} #{seq} order={hex:8} cents={digits}\n"


def pay(writer, memo):
    return f"PAY {writer} #1 len={len(memo)} cents=5 memo={memo} end={writer}#1\n"


def torn(line):
    return line[:12] + pay("b", "rent") + line[12:]


# Each has shapes, a log, and how many messages have to come out.
CASES = {
    "quoted": (SEALED + "note LOG {text} end\n", pay("a", "LOG " * (SIZE // 4)), 1),
    "dead": (SEALED + REFUND, "REFUND " + pay("c", "taxi") + torn(pay("a", "x" * SIZE)), 3),
    "names": ("note LOG {text} {writer} {text}\n",
              "LOG" + "".join(f" w{at}" for at in range(SIZE // 7)) + "\n", 1),
}


def run(name):
    shapes, log, least = CASES[name]
    os.mkdir(name)
    for file_name, text in [("shapes", shapes), ("log", log)]:
        with open(f"{name}/{file_name}", "w") as file:
            file.write(text)

    try:
        subprocess.run([os.environ["PROGRAM"], "--shapes", f"{name}/shapes", "--out", f"{name}/out",
                        "--finish", name, "log"], check=True, timeout=SECONDS)
    except subprocess.TimeoutExpired:
        return f"{name} took over {SECONDS} s"

    with open(f"{name}/out/messages.jsonl") as file:
        count = len(file.readlines())
    return f"{name} gave {count} messages" if count < least else None


if __name__ == "__main__":
    with concurrent.futures.ThreadPoolExecutor(os.cpu_count()) as pool:
        problems = [problem for problem in pool.map(run, CASES) if problem]
    assert not problems, problems
