"""Runs the built C caller on large and hostile input."""

import unittest

from helpers import rewrite, rewrite_envelope


# These would run past run_filter's time limit if any step were quadratic.
class SizeTest(unittest.TestCase):
    def test_many_rules_and_recipients(self):
        old = [f"u{number}@old.example" for number in range(100_000)]
        new = [address.replace("old", "new") for address in old]
        rules = "".join(f"move {address} new.example\n" for address in old)
        result = rewrite(f"Cc: {','.join(new)}\nTo: {','.join(old)}\n", rules)

        self.assertTrue(result.replace("\n ", " ") == f"To: {', '.join(new)}\n")
        self.assertLessEqual(max(map(len, result.splitlines())), 76)

    def test_many_tagged_recipients(self):
        numbers = range(100_000)
        old = [f"u{number}+t{number}@old.example" for number in numbers]
        new = [f"v{number}+t{number}@new.example" for number in numbers]
        rules = "".join(f"move u{number}@old.example v{number}@new.example\n" for number in numbers)
        result = rewrite(f"To: {','.join(old)}\nCc: {','.join(new)}\n", rules)

        self.assertTrue(result.replace("\n ", " ") == f"To: {', '.join(new)}\n")

    def test_many_borrowed_names(self):
        numbers = range(1, 100_001)
        rules = "".join(f"move u{number}@old.example v{number}@new.example\n" for number in numbers)
        bare = [f"v{number}@new.example" for number in numbers]
        lenders = [f"User {number} <u{number}@old.example>" for number in numbers]
        named = [f"User {number} <v{number}@new.example>" for number in numbers]
        for to_gap, cc_gap in [(", ", ", "), ("\nTo: ", "\nCc: ")]:
            result = rewrite(f"To: {to_gap.join(bare)}\nCc: {cc_gap.join(lenders)}\n", rules)
            self.assertTrue(result.replace("\n ", " ") == f"To: {to_gap.join(named)}\n")

    def test_many_headers(self):
        self.assertEqual(rewrite("To: a@old.example\n" * 200_000), "To: a@new.example\n")

    def test_hostile_names(self):
        count = 500_000
        words = ["=?a?Q?=?=? ", "=?utf-8?Q?a?= ", "=?a?Q?(?= "]
        for name in ["( " * count + ") " * count] + [word * count for word in words]:
            result = rewrite(f"To: {name}<a@old.example>\n")
            self.assertTrue(result.replace("\n ", " ") == f"To: {name}<a@new.example>\n")

    def test_hostile_lenders(self):
        count = 500_000
        blank = '"" ' * count
        for name in [word * count for word in ["A (b) ", "=?utf-8?Q?a?= "]]:
            result = rewrite(f"To: {blank}<a@new.example>\nCc: {name}Z <a@old.example>\n")
            self.assertTrue(result.replace("\n ", " ") == f"To: {name}Z <a@new.example>\n")

    def test_hostile_neighbors_of_a_loan(self):
        count = 500_000
        for name in [word * count for word in ["=?a?Q?(?= ", "=?a?Q?[?= ", '=?a?Q?\\"?= ']]:
            lenders = f"{name}<a@old.example>, Z (z) Z <a@old.example>"
            result = rewrite(f"To: a@new.example, {name}<b@x>, b@old.example, b@new.example\nCc: {lenders}\n")
            self.assertTrue(result.replace("\n ", " ") == f"To: Z (z) Z <a@new.example>, {name}<b@x>, b@new.example\n")

    def test_many_rules_and_a_long_envelope(self):
        old = [f"u{number}@old.example" for number in range(1, 100_001)]
        new = [f"v{number}@new.example" for number in range(1, 100_001)]
        rules = "".join(f"move {source} {target}\n" for source, target in zip(old, new))

        self.assertTrue(rewrite_envelope(old + new, rules) == (
            [f"to {target}" for target in new]
            + [f"# to: {source} -> {target}" for source, target in zip(old, new)]
            + [f"# to: {target} -> {target}, merged" for target in new]
        ))

    def test_hostile_recipients(self):
        count = 500_000
        for start in ["<" + "@a," * count + "@a:a", "<" + '"a".' * count, "<" + "=?a?Q?" * count]:
            self.assertTrue(rewrite_envelope([f"{start}@old.example>"])[0] == f"to {start}@new.example>")
