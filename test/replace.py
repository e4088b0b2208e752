#!/usr/bin/env python3
"""Tries `cut --replace` among real links and streams, and looks at what it deletes."""
import os

from helpers import LIST_HEADING, read, run, run_in_shell, write

LIST = LIST_HEADING + b"a,1,1,2,1\n"
NEW = {"a.pgm": b"P5\n# origin 1 1\n2 1\n255\nfg"}

write("scan", b"P5\n4 2\n255\nabcdefgh")
PLATE = run("pack", "scan", "-", "--coarse", "0")
write("plate", PLATE)
write("list", LIST)


def contents(path):
    if os.path.islink(path):
        return os.readlink(path)
    if os.path.isdir(path):
        return {entry.name: contents(entry) for entry in os.scandir(path)}
    return read(path)


def replace(arguments, setup=":"):
    return run_in_shell(f"cut --replace {arguments}", setup)


def expect_refusal(arguments, message, setup=":"):
    before = contents(".")
    code, printed = replace(arguments, setup)
    assert code == 2 and message in printed, (arguments, code, printed)
    assert contents(".") == before, arguments


def expect_replaced(arguments, setup=":"):
    write("cuts/stale", b"")
    before = contents(".")
    outcome = replace(arguments, setup)
    assert outcome == (0, b""), (arguments, outcome)
    assert contents(".") == {**before, "cuts": NEW}, arguments


os.makedirs("cuts/deep")
os.symlink("cuts", "link")
os.symlink("nowhere", "broken")
for name in ["link", "link/", "broken", "broken/", "plate", "list/"]:
    expect_refusal(f"plate list {name}", b"it already exists")

for name in ["cuts/.", "link/.", "cuts/deep/.."]:
    expect_refusal(f"plate list {name}", b"invalid")

expect_refusal("../plate ../list ../cuts", b"working folder", setup="cd cuts")

# An input in the folder is kept, however either is named.
os.symlink("cuts/deep/input", "soft")
NAMES = ["cuts/deep/input", "link/deep/input", '"$PWD"/cuts/deep/input', "soft"]
STREAMS = ["- < soft", "- 0<> soft", "/dev/stdin < soft", "/dev/fd/3 3< soft"]
for inputs, data in [("{} list", PLATE), ("plate {}", LIST)]:
    write("cuts/deep/input", data)
    for name in NAMES + STREAMS:
        for folder in ["cuts", "cuts/", "link/deep", '"$PWD"']:
            expect_refusal(f"{inputs.format(name)} {folder}", b"would delete the input")

# Links in the folder go, and what they lead to stays, even if it's an input.
os.mkdir("cuts2")
write("cuts2/list", LIST)
for index, target in enumerate(["../../cuts2", "../../plate", "../..", "nowhere"]):
    os.symlink(target, f"cuts/deep/{index}")
os.symlink("../scan", "cuts/a.pgm")
os.link("plate", "cuts/hard")
expect_replaced("plate cuts2/list cuts/")

# An input may be a stream, or have no name.
expect_replaced("- list cuts < plate")
expect_replaced("<(cat plate) - cuts < <(cat list)")
for name in ["/dev/fd/3", "- <&3"]:
    expect_replaced(f"plate {name} cuts", setup="cp list gone; exec 3< gone; rm gone")

# A folder that was closed to others stays so.
os.chmod("cuts", 0o750)
expect_replaced("plate list cuts", setup="umask 022")
assert os.stat("cuts").st_mode & 0o777 == 0o750

# Root may give a folder to any group, and anyone else to one of their own.
OTHER_GROUPS = {50} if os.geteuid() == 0 else set(os.getgroups())
for group in sorted(OTHER_GROUPS - {os.stat("cuts").st_gid})[:1]:
    os.chown("cuts", -1, group)
    expect_refusal("plate list cuts", b"the folder's group")

    # This is README.md's way to serve a folder to a group.
    os.mkdir("served")
    os.chown("served", -1, group)
    os.chmod("served", 0o2750)
    for _ in range(2):
        assert replace("plate list served/cuts", setup="umask 027")[0] == 0
        folder, picture = os.stat("served/cuts"), os.stat("served/cuts/a.pgm")
        assert (folder.st_gid, folder.st_mode & 0o777) == (group, 0o750)
        assert (picture.st_gid, picture.st_mode & 0o777) == (group, 0o640)
