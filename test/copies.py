#!/usr/bin/env python3
"""Puts copies in the place of the log and its folder with real tools, while $PROGRAM runs."""
import json
import os
import subprocess
import time

WAYS = [
    "cp logs/log logs/.t; echo $LINE >> logs/.t; mv logs/.t logs/log",
    "sed -i s/nothing// logs/log; echo $LINE >> logs/log",
    "sed -i.bak s/nothing// logs/log; echo $LINE >> logs/log",
    "cp logs/log t; echo $LINE >> t; cp t logs/log",
    "cp -a logs new; echo $LINE >> new/log; mv logs old; sleep 1.5; mv new logs; rm -r old",
]
lines = []


def next_line():
    lines.append(f"REFUND gw1 #{len(lines)} order=0000cafe cents=5\n")
    return lines[-1]


def read(name):
    if not os.path.exists(f"out/{name}.jsonl"):
        return []
    with open(f"out/{name}.jsonl") as file:
        return [json.loads(line) for line in file if line.endswith("\n")]


def expect_each_line_once():
    deadline = time.monotonic() + 60
    while (found := [record["text"] for record in read("messages")])[-1:] != lines[-1:]:
        assert time.monotonic() < deadline, "the follower didn't catch up"
        time.sleep(0.05)
    assert found == lines


os.mkdir("logs")
for name in ["log.1", "log"]:
    with open(f"logs/{name}", "w") as log:
        log.write("".join(next_line() for _ in range(1000)))

shapes = os.path.join(os.path.dirname(__file__), "../example/shapes")
follower = subprocess.Popen([os.environ["PROGRAM"], "--shapes", shapes, "--out", "out",
                             "--grace", "100ms", "logs", "log"])
try:
    expect_each_line_once()
    for way in WAYS * 2:
        subprocess.run(["sh", "-ec", way], env={**os.environ, "LINE": next_line().strip()}, check=True)
        expect_each_line_once()
finally:
    follower.kill()

assert read("scraps") == [] and len(read("files")) == 2
