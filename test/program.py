"""Runs the built program, whose path is in PROGRAM."""
import json
import os
import subprocess


def run(source, *options):
    """The source is a job or the text of some artwork, and goes to standard input."""
    text = source if isinstance(source, str) else json.dumps(source)
    return subprocess.run([os.environ["PROGRAM"], *options], input=text, capture_output=True, text=True)


def run_timed(source, *options):
    """Returns the result, and the seconds of CPU time that it took."""
    started = os.times().children_user
    result = run(source, *options)
    return result, os.times().children_user - started
