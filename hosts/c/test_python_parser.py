"""Has Python's mail parser read what goes into the built C caller, and what comes out."""

import email.policy
import random
import unittest
from email.header import Header

from helpers import rewrite


def read_with_python(message):
    header = email.message_from_string(message, policy=email.policy.default)["To"]
    return [
        (group.display_name, address.display_name, address.username, address.domain)
        for group in header.groups
        for address in group.addresses
    ]


def random_entry(rng, number):
    words = " ".join(rng.choices(["Lee,", "<a@old.example>", r"\"", r"\\", r"\ x", " ;"], k=rng.randint(1, 20)))
    encoded = Header("Zoë, a@old.example", rng.choice(["utf-8", "iso-8859-1"])).encode()
    local = rng.choice([f"u{number}", f"u.{number}", f'"u {number}"', f'"{number}@old.example"'])
    address = f"{local}@{rng.choice(['old.example', 'other.example'])}"
    entry = rng.choice([address, f'"{words}" <{address}>', f"{encoded} <{address}>", f"{address} (({words}))"])
    return rng.choice([entry, entry, f"Team {number}: {entry}, v{number}@old.example;"])


def random_name(rng):
    words = " ".join(rng.choices(["Lee,", "<a>", r"\"", r"\\", r"\ x", " ;"], k=rng.randint(1, 30)))
    encoded = Header("Zoë, <a>", rng.choice(["utf-8", "iso-8859-1"])).encode()
    return rng.choice([f'"{words}"', encoded, f'(a) {encoded} ({words}) "Lee" (b)'])


class PythonParserTest(unittest.TestCase):
    def test_python_reads_the_same_people_before_and_after(self):
        rng = random.Random(1)
        for _ in range(100):
            message = "To: " + ",".join(random_entry(rng, number) for number in range(10)) + "\n"
            expected = [
                (group, name, local, "new.example" if domain == "old.example" else domain)
                for group, name, local, domain in read_with_python(message)
            ]
            self.assertGreaterEqual(len(expected), 10)
            self.assertEqual(read_with_python(rewrite(message)), expected, message)

    def test_python_reads_a_borrowed_name_as_it_read_the_lenders(self):
        rng = random.Random(2)
        bare = [f"u{number}@new.example" for number in range(10)]
        for _ in range(100):
            lenders = ",".join(f"{random_name(rng)} <{address.replace('new', 'old')}>" for address in bare)
            expected = [(None, name, local, "new.example") for _, name, local, _ in read_with_python(f"To: {lenders}\n")]
            self.assertEqual(len(expected), 10)
            self.assertEqual(read_with_python(rewrite(f"To: {','.join(bare)}\nCc: {lenders}\n")), expected, lenders)
