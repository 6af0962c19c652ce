#!/usr/bin/env python3
"""Runs $PROGRAM beside real writers, while the log is rotated and the follower is killed."""
import json
import multiprocessing
import os
import random
import signal
import subprocess
import time

WRITERS, MESSAGES, ROTATIONS = 4, 1500, 4
SHAPES = "pay PAY {writer} #{seq} len={length} cents={digits} memo={body} end={writer}#{seq}\n"


def fields(writer, seq):
    memo = "order " + "x" * (seq % 11)
    return [f"PAY gw{writer} #{seq} ", f"len={len(memo)} cents={seq * 7 + writer}",
            f" memo={memo} end=gw{writer}#{seq}\n"]


def write(writer, rotating):
    rng = random.Random(writer)
    for seq in range(MESSAGES):
        parts = fields(writer, seq)
        for part in parts if rng.random() < 0.05 else ["".join(parts)]:
            # The lock keeps a write out of a file that has already been rotated.
            with rotating, open("logs/log", "a") as log:
                log.write(part)
            time.sleep(rng.random() * 0.003)


def command(out, *options):
    return [os.environ["PROGRAM"], "--shapes", "shapes", "--out", out, *options, "logs", "log"]


def read(path):
    with open(path) as file:
        return file.read()


def wait_until(condition):
    deadline = time.monotonic() + 60
    while not condition():
        assert time.monotonic() < deadline, "the follower didn't catch up"
        time.sleep(0.05)


def follow_while_writing():
    rotating = multiprocessing.Lock()
    writers = [multiprocessing.Process(target=write, args=(n, rotating), daemon=True)
               for n in range(WRITERS)]
    follower = subprocess.Popen(command("live", "--grace", "100ms"))
    try:
        for writer in writers:
            writer.start()
        for rotation in range(ROTATIONS):
            time.sleep(0.4)
            with rotating:
                for number in range(rotation, 0, -1):
                    os.rename(f"logs/log.{number}", f"logs/log.{number + 1}")
                os.rename("logs/log", "logs/log.1")
                open("logs/log", "a").close()
            time.sleep(0.1 * rotation)
            follower.kill()
            assert follower.wait() == -signal.SIGKILL
            follower = subprocess.Popen(command("live", "--grace", "100ms"))
        for writer in writers:
            writer.join()

        with open("logs/log", "a") as log:
            log.write("".join("".join(fields(9, seq)) for seq in range(300)))
        wait_until(lambda: os.path.exists("live/messages.jsonl")
                   and "end=gw9#299" in read("live/messages.jsonl"))
        follower.terminate()
        assert follower.wait(60) == -signal.SIGTERM
    finally:
        follower.kill()


def check_output():
    names = [f"logs/log.{number}" for number in range(ROTATIONS, 0, -1)] + ["logs/log"]
    files = [text for text in map(read, names) if text]
    messages, scraps = ([json.loads(line) for line in read(f"live/{name}.jsonl").splitlines()]
                        for name in ["messages", "scraps"])

    places = []
    for record in messages + scraps:
        spans = [(s["file"] - 1, s["offset"], s["offset"] + s["length"]) for s in record["sources"]]
        assert record["text"] == "".join(files[file][start:end] for file, start, end in spans)
        places += [(file, at) for file, start, end in spans for at in range(start, end)]
    assert sorted(places) == [(file, at) for file, text in enumerate(files) for at in range(len(text))]

    written = {"".join(fields(writer, seq)) for writer in [*range(WRITERS), 9] for seq in range(MESSAGES)}
    assert all(message["text"] in written for message in messages)
    assert any(len(message["sources"]) > 1 for message in messages)


if __name__ == "__main__":
    os.mkdir("logs")
    open("logs/log", "w").close()
    with open("shapes", "w") as shapes:
        shapes.write(SHAPES)

    follow_while_writing()
    subprocess.run(command("live", "--finish"), check=True)
    check_output()

    # One run over the finished files has to write the very same output.
    subprocess.run(command("batch", "--finish"), check=True)
    for name in ["messages", "scraps"]:
        assert read(f"live/{name}.jsonl") == read(f"batch/{name}.jsonl")
