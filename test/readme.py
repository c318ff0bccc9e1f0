#!/usr/bin/env python3
"""Runs the example in README.md, and compares the replies with those that it shows."""
import json
import os
import re
import shutil
import subprocess
from pathlib import Path

from service import ADMIN_TOKEN, PORT, running, skip


def shows(shown, reply):
    """README.md may leave fields out, but not a list's items."""
    if isinstance(shown, dict):
        return all(field in reply and shows(value, reply[field]) for field, value in shown.items())
    if isinstance(shown, list):
        return len(shown) == len(reply) and all(map(shows, shown, reply))
    return shown == reply


if not shutil.which("curl"):
    skip("It needs curl.")

readme = (Path(__file__).resolve().parent.parent / "README.md").read_text()
steps = re.findall(r"```sh\n(.*?)```\n(?:```json\n(.*?)```)?", readme, re.DOTALL)
script = "echo ---\n".join(commands for commands, _ in steps).replace(":8080", f":{PORT}")
with running():
    settings = {**os.environ, "ADMIN_TOKEN": ADMIN_TOKEN}
    printed = subprocess.check_output(["bash", "-ec", script], env=settings, text=True)

assert any(shown for _, shown in steps) and '"error"' not in printed, printed
for (commands, shown), output in zip(steps, printed.split("---\n")):
    assert not shown or shows(json.loads(shown), json.loads(output)), (commands, output)
