#!/usr/bin/env python3
"""Makes `cut` fail or stops it in each way that a real system can, and looks at what's left."""
import os
import resource
import shutil
import signal
import subprocess
import time
from pathlib import Path

PROGRAM = os.environ["PROGRAM"]
SIGNALS = [signal.SIGINT, signal.SIGTERM, signal.SIGHUP]

# Whoever runs this may have been ignoring some, and a child would inherit that.
for number in SIGNALS:
    signal.signal(number, signal.SIG_DFL)

os.umask(0o022)
os.mkdir("out")
with open("scan", "wb") as file:
    file.write(b"P5 400 4000 255\n" + bytes(range(200)) * 8000)
subprocess.run([PROGRAM, "pack", "scan", "plate", "--coarse", "0"], check=True)
with open("plate", "rb") as file:
    PLATE = file.read()


def write_list(name, count, numbers):
    with open(name, "w") as file:
        file.write("name,left,top,width,height\n")
        file.writelines(f"{index:064},{numbers}\n" for index in range(count))


def start(*arguments, **options):
    streams = dict(stdin=subprocess.PIPE, stdout=subprocess.PIPE, stderr=subprocess.PIPE)
    return subprocess.Popen([PROGRAM, "cut", *arguments], **{**streams, **options})


def wait_for_work(child):
    while os.listdir("out") in ([], ["cuts"]):
        assert child.poll() is None, child.stderr.read()
        time.sleep(0.001)


def what_is_left():
    return {path: path.is_file() and path.read_bytes() for path in Path("out").rglob("*")}


def expect_no_change(child, before, code, message=b""):
    assert (child.wait(), child.stderr.read()) == (code, message), child
    assert what_is_left() == before, (child, os.listdir("out"))


def stop_in_each_way(*target):
    before = what_is_left()
    for number in SIGNALS:
        # It's waiting for the plate's last byte.
        with start("-", "short", *target) as child:
            child.stdin.write(PLATE[:-1])
            child.stdin.flush()
            wait_for_work(child)
            child.send_signal(number)
            expect_no_change(child, before, -number)

        # It's busy cutting.
        with start("plate", "slow", *target) as child:
            wait_for_work(child)
            child.send_signal(number)
            expect_no_change(child, before, -number)

    # It has written every file, and nobody reads more than the start of its table.
    with start("plate", "tall", *target, bufsize=0, pipesize=4096) as child:
        child.stdout.read(1)
        child.send_signal(signal.SIGINT)
        expect_no_change(child, before, -signal.SIGINT)

    # Its table can't be printed.
    with start("plate", "tall", *target, bufsize=0, pipesize=4096) as child:
        child.stdout.close()
        expect_no_change(child, before, -signal.SIGPIPE)

    if os.path.exists("/dev/full"):
        with open("/dev/full", "wb") as full, start("plate", "short", *target, stdout=full) as child:
            expect_no_change(child, before, 2, b'starplate: "standard output": the disk is full\n')


write_list("short", 3, "0,0,9,9")
write_list("tall", 1000, "3,0,1,4000")
write_list("slow", 20000, "0,0,1,4000")

stop_in_each_way("out/cuts")
os.makedirs("out/cuts/previews")
Path("out/cuts/previews/old").write_bytes(b"old")
stop_in_each_way("out/cuts", "--replace")
shutil.rmtree("out/cuts")

# Whatever has the folder's name is left alone.
os.mkdir("empty")
os.symlink("nowhere", "broken")
os.symlink("empty", "link")
before = sorted(os.listdir())
for name in ["empty", "empty/", "empty/.", "broken", "link", "link/", "plate", "short", ".", "..", "/"]:
    with start("plate", "short", name) as child:
        assert (child.wait(), child.stdout.read()) == (2, b""), name
        message = child.stderr.read()
        assert b"exists" in message, (name, message)
    assert (sorted(os.listdir()), os.listdir("empty")) == (before, []), name

# More regions may overlap than files may be open. A run that was killed is no obstacle.
with start("plate", "slow", "out/cuts") as child:
    wait_for_work(child)
    child.kill()
assert not os.path.exists("out/cuts")

resource.setrlimit(resource.RLIMIT_NOFILE, (100, 100))
subprocess.run([PROGRAM, "cut", "plate", "tall", "out/cuts/"], check=True, stdout=subprocess.DEVNULL)
assert (os.listdir("out"), len(os.listdir("out/cuts"))) == (["cuts"], 1000)
assert os.stat("out/cuts").st_mode & 0o777 == 0o755
for entry in os.scandir("out/cuts"):
    assert entry.stat().st_mode & 0o777 == 0o644
    with open(entry, "rb") as file:
        assert file.read() == b"P5\n# origin 3 0\n1 4000\n255\n" + b"\3" * 4000
