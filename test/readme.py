#!/usr/bin/env python3
"""Runs README.md's example with the built program, $PROGRAM. It starts in an empty folder."""

import re
import subprocess
from pathlib import Path

readme = (Path(__file__).resolve().parent.parent / "README.md").read_text(encoding="utf-8")
steps = re.findall(r"```sh\n(.*?)```\n```text\n(.*?)```", readme, re.DOTALL)
assert len(steps) == readme.count("```sh") > 0, "each step shows what it prints"

for commands, shown in steps:
    script = commands.replace("out/script-pages", '"$PROGRAM"').encode()
    printed = subprocess.run(["sh", "-eu"], input=script, check=True, stdout=subprocess.PIPE).stdout.decode()
    assert printed == shown, printed
