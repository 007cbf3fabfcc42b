"""Builds and runs README.md's examples in C, as they're printed."""

import re
import subprocess
import tempfile
import unittest
from pathlib import Path

EXAMPLES = re.findall(r"^```c\n(.*?)^```$", Path("README.md").read_text(), re.MULTILINE | re.DOTALL)
CC = ["cc", "-O2", "-Wall", "-Wextra", "-Werror", "-iquote", "dist/c", "-x", "c", "-"]


def example_with(word):
    [example] = [example for example in EXAMPLES if word in example]
    return example


def run_program(source):
    """Returns the program's status, its output and its log."""
    with tempfile.TemporaryDirectory(dir="dist") as folder:
        program = f"{folder}/example"
        linked = ["-x", "none", "dist/c/libreaddress.a", "-pthread", "-o", program]
        subprocess.run(CC + linked, input=source.encode(), check=True)
        result = subprocess.run([program], capture_output=True, timeout=60)
    return result.returncode, result.stdout.decode(), result.stderr.decode()


class ReadmeTest(unittest.TestCase):
    def test_the_example_with_a_limit_carries_on_after_running_out(self):
        ann = "To: Ann <ann@new.example>\r\n"
        self.assertEqual(run_program(example_with("readdress_TRY")), (0, ann + ann, "out of memory\n"))
