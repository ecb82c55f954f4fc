"""Runs the built program, $PROGRAM, for the scripts beside this file."""
import os
import subprocess


def start(*arguments):
    return subprocess.Popen([os.environ["PROGRAM"], *arguments], stdout=subprocess.PIPE, text=True)


def run(*arguments, script=(), timeout=None):
    """Returns the output of a command that has to succeed. The script's lines are its input."""
    command = [os.environ["PROGRAM"], *arguments]
    lines = "\n".join(script)
    done = subprocess.run(command, input=lines, stdout=subprocess.PIPE, text=True, check=True, timeout=timeout)
    return done.stdout
