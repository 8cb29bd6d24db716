# What the Python scripts here have in common. It has no #! line, so it isn't run as a test itself.
import contextlib
import datetime
import json
import os
import subprocess


# Returns the date that's `number` days after Monday 1 June 2026.
def day(number):
    return str(datetime.date(2026, 6, 1) + datetime.timedelta(number))


# Starts a file of records, and gives a function `add(type, **fields)` that writes one.
@contextlib.contextmanager
def records_file(path):
    with open(path, "w") as out:
        def add(type, **fields):
            print(json.dumps({"type": type, **fields}), file=out)

        yield add


# Returns what the built program prints. It has to succeed, within `timeout` seconds if that's given.
def run(*arguments, today=day(0), timeout=None):
    command = [os.environ["PROGRAM"], *arguments, "--today", today]
    answer = subprocess.run(command, check=True, stdout=subprocess.PIPE, text=True, timeout=timeout)
    return answer.stdout
