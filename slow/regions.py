#!/usr/bin/env python3
"""Cuts regions out of a plate of 24,000 by 24,000: slow/regions.py PROGRAM

It compares their processor time with that of restoring the whole plate to nowhere, which is the
cheapest way. Then it stops a cut of 184,000 regions at the last moment, and one that has just
replaced as many. It needs 12 GB of disk.
"""
import os
import random
import resource
import shutil
import signal
import subprocess
import sys
import tempfile
import time

PROGRAM = os.path.abspath(sys.argv[1])
SURVEY_PLATE = os.path.abspath(os.path.join(__file__, "..", "..", "bench", "survey_plate.stet"))
SIDE = 24_000


def seconds(command, cores):
    environment = dict(os.environ, STET_CORES=str(cores))
    before = resource.getrusage(resource.RUSAGE_CHILDREN)
    subprocess.run([PROGRAM, *command.split()], check=True, stdout=subprocess.DEVNULL, env=environment)
    after = resource.getrusage(resource.RUSAGE_CHILDREN)
    shutil.rmtree("cuts", ignore_errors=True)
    return after.ru_utime + after.ru_stime - before.ru_utime - before.ru_stime


def write_list(count):
    with open("list", "w") as file:
        file.write("name,left,top,width,height\n")
        for name in range(count):
            left, top = random.randrange(SIDE - 100), random.randrange(SIDE - 100)
            file.write(f"{name},{left},{top},100,100\n")


def is_cheap_enough():
    write_list(1000)
    shares = {f"restore plate out --region {at},{at},512,512": 0.2 for at in [0, 12_000, 23_488]}
    shares["cut plate list cuts"] = 1.5
    is_cheap = True
    for cores in [1, os.cpu_count()]:
        whole = min(seconds("restore plate -", cores) for _ in range(3))
        for command, most in shares.items():
            share = min(seconds(command, cores) for _ in range(3)) / whole
            is_cheap &= share <= most
            print(f"{command:48}{cores:3} cores{share:6.2f}{'  TOO MUCH' if share > most else ''}")
    return is_cheap


# The table is printed once every file is written, so that's when there's most to remove.
def stop_a_large_cut():
    write_list(184_000)
    before = sorted(os.listdir())
    with subprocess.Popen([PROGRAM, "cut", "plate", "list", "cuts"], stdout=subprocess.PIPE) as child:
        child.stdout.read(1)
        child.terminate()
        assert child.wait() == -signal.SIGTERM
    assert sorted(os.listdir()) == before


# Once the new folder is in place, a signal doesn't keep the old one from being deleted.
def stop_a_large_replacement():
    command = [PROGRAM, "cut", "plate", "list", "cuts", "--replace"]
    write_list(184_000)
    subprocess.run(command, check=True, stdout=subprocess.DEVNULL)
    before, old = sorted(os.listdir()), os.stat("cuts")
    write_list(183_999)
    with subprocess.Popen(command, stdout=subprocess.DEVNULL) as child:
        while child.poll() is None and os.path.samestat(os.stat("cuts"), old):
            time.sleep(0.001)
        child.terminate()
        assert child.wait() == -signal.SIGTERM
    assert (sorted(os.listdir()), len(os.listdir("cuts"))) == (before, 183_999)


random.seed(1)
with tempfile.TemporaryDirectory() as folder:
    subprocess.run(["stet", "build", SURVEY_PLATE, "-o", f"{folder}/survey_plate"], check=True)
    os.chdir(folder)
    with open("scan", "wb") as scan:
        subprocess.run(["./survey_plate", "1", "200"], check=True, stdout=scan)
    subprocess.run([PROGRAM, "pack", "scan", "plate"], check=True)
    os.remove("scan")
    is_cheap = is_cheap_enough()
    stop_a_large_cut()
    stop_a_large_replacement()
sys.exit(not is_cheap)
