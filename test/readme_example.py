#!/usr/bin/env python3
# Runs README.md's example, which has to print what's shown there and exit with 1.
import os
import pathlib
import subprocess
import sys
import textwrap

here = pathlib.Path(__file__).resolve().parent
result = subprocess.run([sys.executable, here / "lab.py", os.environ["PROGRAM"]], capture_output=True, text=True)
assert result.returncode == 1, result.stderr

shown = textwrap.indent(result.stdout + result.stderr, "    ")
assert f"\n\n{shown}\n" in (here.parent / "README.md").read_text(), shown
