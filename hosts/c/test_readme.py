"""Builds and runs README.md's examples, as they're printed."""

import re
import subprocess
import tempfile
import unittest
from pathlib import Path


def blocks(language):
    return re.findall(rf"^```{language}\n(.*?)^```$", Path("README.md").read_text(), re.MULTILINE | re.DOTALL)


EXAMPLES = blocks("c")
CC = ["cc", "-O2", "-Wall", "-Wextra", "-Werror", "-iquote", "dist/c", "-x", "c", "-"]


def example_with(word):
    [example] = [example for example in EXAMPLES if word in example]
    return example


def run_program(source):
    """Returns the program's status, which is 3 if it leaked, its output and its log."""
    with tempfile.TemporaryDirectory(dir="dist") as folder:
        program = f"{folder}/example"
        linked = ["-x", "none", "hosts/c/leak_check.c", "dist/c/libreaddress.a", "-pthread", "-o", program]
        subprocess.run(CC + linked, input=source.encode(), check=True)
        result = subprocess.run([program], capture_output=True, timeout=60)
    return result.returncode, result.stdout.decode(), result.stderr.decode()


# Calls the example's own function, with limits that stop a call at every stage, or let it finish.
EVERY_LIMIT = r"""
#undef main
int main(void) {
  readdress_TableOrBadRule table = readdress_Table_parse(bytes("move old new"));
  for (size_t limit = 64; limit <= 256 << 10; limit += 64) {
    rewrite_within(limit, &table.ok, bytes("To: a@new\nCc: Al <a@old>\nBcc: b@old\n"));
    rewrite_within(limit, &table.ok, bytes("To: a@old\nCc: <b@old\n"));
  }
  readdress_drop_Table(&table.ok);
}
"""


class ReadmeTest(unittest.TestCase):
    def test_the_commands_build_the_filter_and_print_what_is_shown(self):
        [build] = blocks("sh")
        subprocess.run(["sh", "-ec", build], capture_output=True, check=True)

        steps = re.split(r"^\$ ", "".join(blocks("console")), flags=re.MULTILINE)[1:]
        self.assertTrue(any(step.startswith("dist/filter") for step in steps))
        for step in steps:
            command, _, shown = step.partition("\n")
            result = subprocess.run(command, shell=True, capture_output=True, timeout=60)
            self.assertEqual((result.returncode, result.stdout.decode(), result.stderr), (0, shown, b""), command)

    def test_every_example_builds_and_every_whole_one_runs_without_a_leak(self):
        for example in EXAMPLES:
            if "int main(" in example:
                self.assertEqual(run_program(example)[0], 0, example)
            else:
                source = f'#include "readdress.h"\n{example}'
                subprocess.run(CC + ["-fsyntax-only"], input=source.encode(), check=True)

    def test_the_first_example_prints_what_it_says(self):
        self.assertEqual(run_program(EXAMPLES[0]), (0, "To: Ann <ann@new.example>\r\n", ""))

    def test_the_example_with_a_limit_carries_on_after_running_out(self):
        ann = "To: Ann <ann@new.example>\r\n"
        self.assertEqual(run_program(example_with("readdress_TRY")), (0, ann + ann, "out of memory\n"))

    def test_the_example_with_a_limit_frees_everything_however_a_call_ends(self):
        source = f"#define main(...) printed_main(__VA_ARGS__)\n{example_with('readdress_TRY')}{EVERY_LIMIT}"
        status, output, log = run_program(source)
        self.assertEqual(status, 0)
        self.assertEqual(set(output.splitlines()), {"To: Al <a@new>"})
        self.assertEqual(set(log.splitlines()), {"out of memory", "refused at line 2"})
        self.assertEqual(len((output + log).splitlines()), 2 * 4096)
