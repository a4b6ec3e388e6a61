"""What the scripts here share. It has no #! line, so it isn't run as a test."""
import os
import subprocess

PROGRAM = os.environ["PROGRAM"]


def run(*arguments, input=""):
    """Runs the built program, which has to succeed, and returns what it printed."""
    command = [PROGRAM, *arguments]
    return subprocess.run(command, input=input, check=True, capture_output=True, text=True).stdout
