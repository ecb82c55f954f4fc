#!/usr/bin/env python3
"""Tries real locks and real copies on the built program, while a slow script is being applied."""
import signal
import subprocess
import time
from pathlib import Path

import program

PLAN = "exit portal\njunction plat\narea stope\ntunnel decline portal plat\ntunnel drive plat stope\n"
started = []


def start(command):
    started.append(program.start(*command.split()))
    return started[-1]


def output(process, exit_code=0):
    text = process.communicate(timeout=120)[0]
    assert process.returncode == exit_code, (process.args, process.returncode)
    return text


def shell(line):
    subprocess.run(line, shell=True, check=True)


def start_until_locked(command, kind):
    """Returns once the command has the mine (FLOCK), or a place in its queue (OFDLCK)."""
    process = start(command)
    while subprocess.run(f"grep -qs {kind} /proc/{process.pid}/fdinfo/*", shell=True).returncode:
        assert process.poll() is None, command
        time.sleep(0.002)
    return process


def arrive(command):
    return start_until_locked(f"current {command}", "OFDLCK")


def suspended_script():
    shell("rm -rf pit pit.old backup current")
    output(start("pit/. init"))
    output(start("pit/. apply plan"))
    shell("cp -r pit backup; ln -s pit current")
    script = start_until_locked("current apply slow", "FLOCK")
    script.send_signal(signal.SIGSTOP)
    return script


def files():
    return {path.name: path.read_bytes() for path in Path("current").iterdir()}


def test_replacement(swap):
    script = suspended_script()
    waiting = [arrive("close decline"), arrive("rebuild")]
    shell(swap)
    replacement = files()
    script.send_signal(signal.SIGCONT)
    for edit in [script, *waiting]:
        assert output(edit, exit_code=3) == ""
    assert files() == replacement


def test_order():
    script = suspended_script()
    waiting = []
    for number in range(6, 46, 2):
        waiting.append((arrive("status"), "0 of 1 work area cut off"))
        waiting.append((arrive("close drive"), f"#{number} close drive"))
        killed = arrive("close decline")
        waiting.append((arrive("escape stope"), "stope is cut off"))
        waiting.append((arrive("open drive"), f"#{number + 1} open drive"))
        killed.kill()
    script.send_signal(signal.SIGKILL)
    for process, answer in waiting:
        assert output(process).startswith(answer), answer
    assert files().keys() == {"index", "journal"}


Path("plan").write_text(PLAN)
Path("slow").write_text("close drive\nopen drive\n" + "connected stope portal\n" * 8_000_000)
try:
    test_replacement("mv pit pit.old; cp -r backup pit")
    test_replacement("ln -sfn backup current")
    test_replacement("rm pit/*; cp backup/* pit")
    test_order()
finally:
    for process in started:
        process.kill()
