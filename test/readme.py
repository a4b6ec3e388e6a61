#!/usr/bin/env python3
"""Runs README.md's sh examples in order, and compares each with the text block after it, if any."""
import os
import pathlib
import re
import subprocess

from program import PROGRAM

readme = (pathlib.Path(__file__).parent.parent / "README.md").read_text(encoding="utf-8")
examples = re.findall(r"```sh\n(.*?)```\n(?:```text\n(.*?)```)?", readme, re.DOTALL)

os.mkdir("commands")
os.symlink(PROGRAM, "commands/cards")
os.environ["PATH"] = os.path.abspath("commands") + os.pathsep + os.environ["PATH"]


def shell(commands):
    return subprocess.run(["sh", "-ec", commands], capture_output=True, text=True)


for commands, expected in examples:
    result = shell(commands)
    assert result.returncode == 0 and result.stderr == "", result
    assert not expected or result.stdout == expected, result

# The backup command fails if its export does.
[backup] = [commands for commands, _ in examples if "backup" in commands]
os.rename("backup", "earlier")
os.truncate("evidence/generation", 100)
assert shell(backup).returncode == 3 and not os.path.exists("backup")
