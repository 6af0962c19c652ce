#!/usr/bin/env python3
"""Archives the output of $PROGRAM again and again, while the log grows and the follower is killed."""
import os
import random
import signal
import subprocess
import threading
import time

ROUNDS = 200
NAMES = ["messages.jsonl", "scraps.jsonl"]

# A rename, and README.md's way as it works when the archive is on another disk.
WAYS = ["mv {0} {1}", "flock {0} -c 'cp {0} {1} && rm {0}'"]


def command(out, *options):
    return [os.environ["PROGRAM"], "--shapes", "shapes", "--out", out, *options, "logs", "log"]


def write_log(stop):
    number = 0
    while not stop.wait(0.002):
        number += 1
        with open("logs/log", "a") as log:
            log.write(f"PAY a n={number}\noops\n" * 20)


def whole_lines(path):
    """A file that was taken after a kill may end in part of a record."""
    with open(path, "rb") as file:
        contents = file.read()
    return contents[:contents.rfind(b"\n") + 1]


def kill_soon(follower):
    """Kills it in the middle of a write, if one comes in time."""
    deadline = time.monotonic() + 0.1
    while time.monotonic() < deadline and not os.path.exists("out/.messages.jsonl.writing"):
        pass
    time.sleep(random.random() * 0.002)
    follower.kill()
    assert follower.wait() == -signal.SIGKILL


def archive_while_following(errors):
    follower = subprocess.Popen(command("out"), stderr=errors)
    try:
        for turn in range(ROUNDS):
            time.sleep(random.random() * 0.1)
            is_killed = random.random() < 0.3
            if is_killed:
                kill_soon(follower)
            for name in NAMES:
                if os.path.exists(f"out/{name}") and random.random() < 0.7:
                    line = random.choice(WAYS).format(f"out/{name}", f"archive/{name}.{turn:03}")
                    subprocess.run(line, shell=True, check=True)
            if is_killed:
                follower = subprocess.Popen(command("out"), stderr=errors)
        assert follower.poll() is None
    finally:
        follower.kill()
        follower.wait()


if __name__ == "__main__":
    random.seed(1)
    os.mkdir("logs")
    os.mkdir("archive")
    open("logs/log", "w").close()
    with open("shapes", "w") as shapes:
        shapes.write("pay PAY {writer} n={digits}\n")

    stop = threading.Event()
    writer = threading.Thread(target=write_log, args=(stop,), daemon=True)
    writer.start()
    with open("errors", "a") as errors:
        archive_while_following(errors)
        stop.set()
        writer.join()
        subprocess.run(command("out", "--once"), stderr=errors, check=True)

    subprocess.run(command("whole", "--once"), check=True)
    with open("errors") as errors:
        said = errors.read().splitlines()
    assert set(said) == {f"untangle: began a new {name}" for name in NAMES}, set(said)

    for name in NAMES:
        taken = [whole_lines(f"archive/{each}")
                 for each in sorted(os.listdir("archive")) if each.startswith(name)]
        assert b"".join(taken) + whole_lines(f"out/{name}") == whole_lines(f"whole/{name}")

        # A kill can leave one unsaid.
        assert said.count(f"untangle: began a new {name}") <= sum(map(bool, taken))
