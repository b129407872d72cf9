#!/usr/bin/env python3
"""Runs README.md's examples on the built program, $PROGRAM, and checks what it says they print."""
import os
import pathlib
import re
import subprocess
import textwrap

scripts = pathlib.Path(__file__).resolve().parent
readme = (scripts.parent / "README.md").read_text()

# The indented blocks come in pairs: some commands, and how their output begins.
blocks = [textwrap.dedent(block) for block in re.findall(r"(?m)(?:^    .*\n)+", readme)]
assert len(blocks) == 4, blocks

os.symlink(scripts, "test")
os.mkdir("tmp")
os.symlink(os.environ["PROGRAM"], "tmp/revcloud")
for commands, output in zip(blocks[::2], blocks[1::2]):
    commands = commands.removeprefix("stet build -o tmp/revcloud\ncd tmp\n")
    result = subprocess.run(
        ["sh", "-ec", commands], cwd="tmp", capture_output=True, text=True, timeout=60
    )
    assert result.returncode == 1 and result.stdout.startswith(output), result
