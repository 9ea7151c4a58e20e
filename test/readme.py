#!/usr/bin/env python3
"""Runs the example in README.md on the built server, and expects the report that's shown there."""
import json
import os
import re
import shutil
import subprocess
from pathlib import Path

README = (Path(__file__).resolve().parent.parent / "README.md").read_text()


def block(language):
    return re.search(f"```{language}\n(.*?)```", README, re.DOTALL)[1]


def main():
    if not shutil.which("curl"):
        Path(os.environ["SKIP_FILE"]).write_text("the example needs curl")
        return

    server = subprocess.Popen([os.environ["PROGRAM"]], stdout=subprocess.PIPE, stderr=open("log", "a"))
    try:
        assert server.stdout.readline(), "the server didn't start"
        example = block("sh").replace(":8080", f":{os.environ['PORT']}")
        printed = json.loads(subprocess.check_output(["sh", "-ec", example], timeout=60))
        assert printed == {**json.loads(block("json")), "calls_uploaded_at": printed["calls_uploaded_at"]}, printed
    finally:
        server.kill()


main()
