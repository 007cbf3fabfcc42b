"""The ways of running the built C caller that its tests share."""

import subprocess
import tempfile
from contextlib import contextmanager
from pathlib import Path

USUAL_RULES = "move old.example new.example"


def run_filter(message, *arguments, **options):
    options = {"stdout": subprocess.PIPE, "stderr": subprocess.PIPE, **options}
    return subprocess.run(["dist/filter", *arguments], input=message, timeout=60, **options)


def run_with_envelope(envelope, message, table="examples/moves.txt", out=None, **options):
    """Returns the result, and the folder's files afterward, which may be "out" and "blind"."""
    with tempfile.NamedTemporaryFile() as given, tempfile.TemporaryDirectory() as folder:
        given.write(envelope)
        given.flush()
        arguments = ["--envelope", given.name, out or f"{folder}/out", table, f"{folder}/blind"]
        result = run_filter(message, *arguments, **options)
        return result, {path.name: path.read_bytes() for path in Path(folder).iterdir()}


@contextmanager
def table_file(rules):
    with tempfile.NamedTemporaryFile("w") as table:
        table.write(rules)
        table.flush()
        yield table.name


def rewrite(message, rules=USUAL_RULES):
    with table_file(rules) as table:
        result = run_filter(message.encode(), table)
    result.check_returncode()
    return result.stdout.decode()


def rewrite_envelope(recipients, rules=USUAL_RULES):
    """Returns the lines of OUT that follow the sender's."""
    with table_file(rules) as table:
        result, files = run_with_envelope("\n".join(["<>", *recipients]).encode(), b"To: bob@old.example\n", table)
    result.check_returncode()
    return files["out"].decode().splitlines()[1:]
