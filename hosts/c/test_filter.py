"""Runs the built C caller on the example, on input that it has to refuse, and with outputs that fail."""

import os
import resource
import tempfile
import unittest
from pathlib import Path

from helpers import run_filter


class FilterTest(unittest.TestCase):
    def test_the_example(self):
        with tempfile.NamedTemporaryFile() as blind:
            message = Path("examples/message.eml").read_bytes()
            result = run_filter(message, "examples/moves.txt", blind.name)
            blind_lines = blind.read().decode().splitlines()

        self.assertEqual(result.returncode, 0)
        self.assertEqual(result.stdout.decode().splitlines(), [
            "From: =?utf-8?Q?Zo=C3=AB?= <zoe@new.example>",
            'To: "ann@old.example" <ann@new.example>, Sales: dee@sales.old.example,',
            " sam@new.example (was (once) sam@sales.old.example);",
            "Cc: cy@old.example",
            "Subject: New addresses",
            "",
            "Is ann@old.example still in use?",
        ])
        self.assertEqual(result.stderr.decode().splitlines(), [
            "# From: zoe@sales.old.example -> zoe@new.example (Zoë)",
            "# To: ann@old.example -> ann@new.example (ann@old.example)",
            "# To: sam@sales.old.example -> sam@new.example",
            "# Cc: ann@new.example -> ann@new.example (Ann Lee), merged into To",
        ])
        self.assertEqual(blind_lines, [
            "Bcc: robert@new.example",
            "# Bcc: bob@old.example -> robert@new.example",
            "# Bcc: sam@new.example -> sam@new.example, merged into To",
        ])

    def test_a_refused_message_is_neither_sent_nor_quoted(self):
        result = run_filter(b"To: a@x\nBcc: <secret@x\n", "examples/moves.txt")
        self.assertEqual((result.returncode, result.stdout), (1, b""))
        self.assertEqual(result.stderr, b"message: line 2: a bracket isn't closed\n")

    def test_it_needs_a_good_table(self):
        for arguments in [[], ["examples/missing.txt"], ["examples/message.eml"]]:
            result = run_filter(b"", *arguments)
            self.assertEqual((result.returncode, result.stdout), (2, b""))

    def test_a_lost_log_is_trouble_only_if_there_was_something_to_log(self):
        for message, status in [(b"To: bob@old.example\n", 2), (b"To: zed@else.example\n", 0)]:
            with open("/dev/full", "wb") as full:
                result = run_filter(message, "examples/moves.txt", stderr=full)
            self.assertEqual(result.returncode, status, message)


def run_with_room(message, output, room):
    """Sends one output to a file that takes only `room` bytes. Returns the status and its bytes."""
    with tempfile.NamedTemporaryFile() as file:
        result = run_filter(
            message,
            "examples/moves.txt",
            file.name if output == "blind" else os.devnull,
            preexec_fn=lambda: resource.setrlimit(resource.RLIMIT_FSIZE, (room, room)),
            restore_signals=False,  # Python ignores SIGXFSZ, so the write fails as on a full disk.
            **({} if output == "blind" else {output: file}),
        )
        return result.returncode, Path(file.name).read_bytes()


class LostOutputTest(unittest.TestCase):
    def test_it_succeeds_only_if_every_byte_of_every_output_was_written(self):
        message = Path("examples/message.eml").read_bytes()
        for output in ["stdout", "stderr", "blind"]:
            with self.subTest(output):
                _, whole = run_with_room(message, output, 1 << 20)
                self.assertTrue(whole)
                for room in range(len(whole) + 1):
                    status = 0 if room == len(whole) else 2
                    self.assertEqual(run_with_room(message, output, room), (status, whole[:room]))

    def test_a_closed_log_is_lost_too(self):
        for message, status in [(b"To: bob@old.example\n", 2), (b"To: zed@else.example\n", 0)]:
            result = run_filter(message, "examples/moves.txt", preexec_fn=lambda: os.close(2))
            self.assertEqual(result.returncode, status, message)
