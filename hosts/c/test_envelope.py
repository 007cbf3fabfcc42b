"""Runs the built C caller with --envelope."""

import os
import resource
import tempfile
import unittest

from helpers import run_filter, run_with_envelope

MESSAGE = b"To: bob@old.example\nBcc: eve@sales.old.example\n\nHi\n"
ENVELOPE = b"<>\n<bob@old.example>\n<eve@sales.old.example>\n"


class EnvelopeTest(unittest.TestCase):
    def assert_rewritten(self, envelope, lines):
        result, files = run_with_envelope(envelope, MESSAGE)
        self.assertEqual(result.returncode, 0)
        self.assertEqual(files["out"].decode(), "".join(f"{line}\n" for line in lines))

    def assert_refused(self, envelope, log, message=MESSAGE):
        result, files = run_with_envelope(envelope, message)
        self.assertEqual((result.returncode, result.stdout, files), (1, b"", {}))
        self.assertEqual(result.stderr.decode().splitlines(), log)

    def test_lines_end_with_lf_or_crlf_and_the_last_needs_neither(self):
        crlf = ENVELOPE.replace(b"\n", b"\r\n")
        for envelope in [ENVELOPE, ENVELOPE.rstrip(), crlf, crlf.rstrip()]:
            self.assert_rewritten(envelope, [
                "from <>",
                "to <robert@new.example>",
                "to <eve@new.example>",
                "# to: bob@old.example -> robert@new.example",
                "# to: eve@sales.old.example -> eve@new.example",
            ])

    def test_each_address_that_moved_or_was_merged_gets_a_line(self):
        self.assert_rewritten(b"<bob@old.example>\nroot\nann@old.example\nz@x\nANN@new.example\n", [
            "from <robert@new.example>",
            "to root",
            "to ann@new.example",
            "to z@x",
            "# from: bob@old.example -> robert@new.example",
            "# to: ann@old.example -> ann@new.example",
            "# to: ANN@new.example -> ANN@new.example, merged",
        ])

    def test_a_blank_first_line_is_a_bounce(self):
        self.assert_rewritten(b"\n", ["from "])
        self.assert_rewritten(b"\r\nz@x", ["from ", "to z@x"])

    def test_the_message_the_log_and_the_blind_file_are_as_without_the_option(self):
        with tempfile.NamedTemporaryFile() as blind:
            plain = run_filter(MESSAGE, "examples/moves.txt", blind.name)
            expected = (0, plain.stdout, plain.stderr, blind.read())

        for envelope in [ENVELOPE, b"root", b"bob@old.example\nrobert@new.example\nbob@old.example"]:
            result, files = run_with_envelope(envelope, MESSAGE)
            self.assertEqual((result.returncode, result.stdout, result.stderr, files["blind"]), expected)
            self.assertNotIn(b"eve", (result.stdout + result.stderr).lower())

    def test_an_unreadable_address_is_logged_by_its_line_and_never_quoted(self):
        space = "an address has white space outside quotes"
        named = b"<>\n<bob@old.example>\nEve <eve@sales.old.example>\n"
        self.assert_refused(named, [f"envelope: line 3: {space}"])
        self.assert_refused(b"<eve@x> SIZE=1\nz@x\n", [f"envelope: line 1: {space}"])
        self.assert_refused(b"<>\neve@x\0y\n\neve@x\r\r\nz@x\neve@x,z@x\neve@x\r", [
            "envelope: line 2: an address has a control character",
            "envelope: line 3: an address is empty",
            "envelope: line 4: an address has a control character",
            "envelope: line 6: this isn't just one address",
            "envelope: line 7: an address has a control character",
        ])

    def test_a_refused_message_gets_no_envelope(self):
        self.assert_refused(ENVELOPE, ["message: line 1: a bracket isn't closed"], b"To: <a@x\n")

    def test_an_empty_in_or_an_out_that_cannot_be_written_is_trouble(self):
        for envelope, out in [(b"", None), (ENVELOPE, "/dev/full"), (ENVELOPE, "examples")]:
            result, files = run_with_envelope(envelope, MESSAGE, out=out)
            self.assertEqual((result.returncode, result.stdout, files), (2, b"", {}))

    def test_it_needs_an_in_that_can_be_read_and_all_its_arguments(self):
        for path in ["examples/missing.txt", "examples"]:
            result = run_filter(MESSAGE, "--envelope", path, os.devnull, "examples/moves.txt")
            self.assertEqual((result.returncode, result.stdout), (2, b""))

        for count in range(3):
            result = run_filter(MESSAGE, "--envelope", *[os.devnull] * count)
            self.assertEqual((result.returncode, result.stdout, result.stderr[:6]), (2, b"", b"usage:"))

    def test_the_option_cannot_be_given_twice(self):
        option = ["--envelope", os.devnull, os.devnull]
        for rest in [["--envelope"], ["--envelope", os.devnull], [*option, "examples/moves.txt"]]:
            result = run_filter(MESSAGE, *option, *rest)
            self.assertEqual((result.returncode, result.stdout, result.stderr[:6]), (2, b"", b"usage:"))

    def test_a_message_is_written_only_if_every_byte_of_out_was(self):
        size = len(run_with_envelope(ENVELOPE, MESSAGE)[1]["out"])
        for room in range(size + 1):
            result, _ = run_with_envelope(
                ENVELOPE,
                MESSAGE,
                preexec_fn=lambda: resource.setrlimit(resource.RLIMIT_FSIZE, (room, room)),
                restore_signals=False,
            )
            self.assertEqual((result.returncode, bool(result.stdout)), (0, True) if room == size else (2, False))
