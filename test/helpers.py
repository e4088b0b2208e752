"""What the scripts in this folder share. It has no #! line, so it isn't run as a test."""
import os
import signal
import subprocess

PROGRAM = os.environ["PROGRAM"]
SIGNALS = [signal.SIGINT, signal.SIGTERM, signal.SIGHUP]
SMALL_SCAN = b"P5\n40 40\n255\n" + bytes(range(40)) * 40
LIST_HEADING = b"name,left,top,width,height\n"
DISK_IS_FULL = b'starplate: "standard output": the disk is full\n'


def read(name):
    with open(name, "rb") as file:
        return file.read()


def write(name, contents):
    with open(name, "wb") as file:
        file.write(contents)


def run(*arguments, cores=None):
    """Returns what the program prints. It has to succeed."""
    environment = dict(os.environ, STET_CORES=str(cores)) if cores else None
    return subprocess.check_output([PROGRAM, *arguments], env=environment)


def run_in_shell(line, setup=":"):
    """Returns the exit code and the messages of a command line that may have redirections."""
    script = f'{setup}; "$PROGRAM" {line}'
    outcome = subprocess.run(["bash", "-c", script], capture_output=True, timeout=30)
    return outcome.returncode, outcome.stderr


def start(*arguments, **options):
    """Starts the program, with a pipe for each stream that isn't given."""
    streams = dict(stdin=subprocess.PIPE, stdout=subprocess.PIPE, stderr=subprocess.PIPE)
    return subprocess.Popen([PROGRAM, *arguments], **{**streams, **options})


def reset_signals():
    """Whoever runs a script may have been ignoring some, and a child would inherit that."""
    for number in SIGNALS:
        signal.signal(number, signal.SIG_DFL)
