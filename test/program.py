"""Runs the built program, $PROGRAM, for the scripts."""
import os
import subprocess


def compare(old, new, *options, folder="report"):
    """Returns the list for two sheets that have to differ."""
    command = [os.environ["PROGRAM"], old, new, "-o", folder, *options]
    result = subprocess.run(command, capture_output=True, text=True, timeout=60)
    assert result.returncode == 1, result
    return result.stdout
