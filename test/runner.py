"""Runs the built program, $PROGRAM."""
import os
import subprocess

from grammar import name
from model import Options


def run(options, arguments=(), lines=""):
    """Leaves out an option that has its default, so that the defaults are tested too."""
    command = [os.environ["PROGRAM"]]
    command += ["--type", name(options.type)] if options.type != Options().type else []
    command += ["--max-shift", str(options.max_shift)] if options.max_shift != Options().max_shift else []
    command += ["--promote"] if options.promote else []
    return subprocess.run([*command, *arguments], input=lines, capture_output=True, text=True)
