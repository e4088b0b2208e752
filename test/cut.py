#!/usr/bin/env python3
"""Makes `cut` fail or stops it in each way that a real system can, and looks at what's left."""
import os
import resource
import shutil
import signal
import time
from pathlib import Path

from helpers import DISK_IS_FULL, LIST_HEADING, SIGNALS, read, reset_signals, run, start, write

reset_signals()
os.umask(0o022)
os.mkdir("out")
write("scan", b"P5 400 4000 255\n" + bytes(range(200)) * 8000)
run("pack", "scan", "plate", "--coarse", "0")
PLATE = read("plate")


def write_list(name, count, numbers):
    lines = "".join(f"{index:064},{numbers}\n" for index in range(count))
    write(name, LIST_HEADING + lines.encode())


def wait_for_work(child):
    while os.listdir("out") in ([], ["cuts"]):
        assert child.poll() is None, child.stderr.read()
        time.sleep(0.001)


def what_is_left():
    return {path: path.is_file() and read(path) for path in Path("out").rglob("*")}


def expect_no_change(child, before, code, message=b""):
    assert (child.wait(), child.stderr.read()) == (code, message), child
    assert what_is_left() == before, (child, os.listdir("out"))


def stop_in_each_way(*target):
    before = what_is_left()
    for number in SIGNALS:
        # It's waiting for the plate's last byte.
        with start("cut", "-", "short", *target) as child:
            child.stdin.write(PLATE[:-1])
            child.stdin.flush()
            wait_for_work(child)
            child.send_signal(number)
            expect_no_change(child, before, -number)

        # It's busy cutting.
        with start("cut", "plate", "slow", *target) as child:
            wait_for_work(child)
            child.send_signal(number)
            expect_no_change(child, before, -number)

    # It has written every file, and nobody reads more than the start of its table.
    with start("cut", "plate", "tall", *target, bufsize=0, pipesize=4096) as child:
        child.stdout.read(1)
        child.send_signal(signal.SIGINT)
        expect_no_change(child, before, -signal.SIGINT)

    # Its table can't be printed.
    with start("cut", "plate", "tall", *target, bufsize=0, pipesize=4096) as child:
        child.stdout.close()
        expect_no_change(child, before, -signal.SIGPIPE)

    if os.path.exists("/dev/full"):
        with open("/dev/full", "wb") as full:
            with start("cut", "plate", "short", *target, stdout=full) as child:
                expect_no_change(child, before, 2, DISK_IS_FULL)


write_list("short", 3, "0,0,9,9")
write_list("tall", 1000, "3,0,1,4000")
write_list("slow", 20000, "0,0,1,4000")

stop_in_each_way("out/cuts")
os.makedirs("out/cuts/previews")
write("out/cuts/previews/old", b"old")
stop_in_each_way("out/cuts", "--replace")
shutil.rmtree("out/cuts")

# Whatever has the folder's name is left alone.
os.mkdir("empty")
os.symlink("nowhere", "broken")
os.symlink("empty", "link")
before = sorted(os.listdir())
for name in ["empty", "empty/", "empty/.", "broken", "link", "link/", "plate", "short", ".", "..", "/"]:
    with start("cut", "plate", "short", name) as child:
        assert (child.wait(), child.stdout.read()) == (2, b""), name
        message = child.stderr.read()
        assert b"exists" in message, (name, message)
    assert (sorted(os.listdir()), os.listdir("empty")) == (before, []), name

# More regions may overlap than files may be open. A run that was killed is no obstacle.
with start("cut", "plate", "slow", "out/cuts") as child:
    wait_for_work(child)
    child.kill()
assert not os.path.exists("out/cuts")

resource.setrlimit(resource.RLIMIT_NOFILE, (100, 100))
run("cut", "plate", "tall", "out/cuts/")
assert (os.listdir("out"), len(os.listdir("out/cuts"))) == (["cuts"], 1000)
assert os.stat("out/cuts").st_mode & 0o777 == 0o755
for entry in os.scandir("out/cuts"):
    assert entry.stat().st_mode & 0o777 == 0o644
    assert read(entry) == b"P5\n# origin 3 0\n1 4000\n255\n" + b"\3" * 4000
