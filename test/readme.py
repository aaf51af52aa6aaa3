#!/usr/bin/env python3
"""Checks that README.md's first example shows its three files, and just what its command prints."""
import os, pathlib, subprocess, textwrap

PROJECT = pathlib.Path(__file__).resolve().parent.parent
EXAMPLE = PROJECT / "example"
FILES = ["small-table.csv", "small-accounts.csv", "small-tourism.txt"]
readme = (PROJECT / "README.md").read_text()


def expect_block(text):
    assert f"\n\n{textwrap.indent(text, '    ')}\n" in readme, f"README.md doesn't show:\n{text}"


for name in FILES:
    expect_block((EXAMPLE / name).read_text())

assert f"island run {' '.join(FILES)}\n" in readme
expect_block(subprocess.check_output([os.environ["PROGRAM"], "run", *FILES], cwd=EXAMPLE, text=True))
