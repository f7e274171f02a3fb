#!/usr/bin/env python3
"""Runs the built program, and reads what it writes with Python's own mail parser."""
import email
import email.policy
import os
import pathlib
import random
import subprocess
import tempfile
import textwrap
from email.message import EmailMessage

APPROVED = {
    "MIME-Version", "From", "Date", "Subject", "Message-ID", "In-Reply-To", "References",
    "Content-Type", "Content-Transfer-Encoding", "Content-Disposition", "Content-ID",
    "Content-Location",
}


def scrub(tip, *options):
    """Returns the exit code, the new message and the review list."""
    with tempfile.TemporaryDirectory(dir=".") as folder:
        source, out, review = (pathlib.Path(folder, name) for name in ("tip", "out", "review"))
        source.write_bytes(tip)
        command = [os.environ["PROGRAM"], source, "--out", out, "--review", review, *options]
        run = subprocess.run(command, capture_output=True, timeout=120)
        assert run.returncode in (0, 1), run
        assert review.stat().st_mode & 0o077 == 0
        return run.returncode, out.read_bytes(), review.read_text()


def valid_parts(raw):
    parts = list(email.message_from_bytes(raw, policy=email.policy.strict).walk())
    for part in parts:
        assert set(part.keys()) <= APPROVED, part.keys()
        assert not any(value.defects for value in part.values()), part.items()
    return parts


def evidence(parts):
    """Returns each subject, text and attachment, in order."""
    found = []
    for part in parts:
        if "Subject" in part:
            found.append(str(part["Subject"]))
        if not part.is_multipart():
            content = part.get_content()
            found.append(content.replace("\r\n", "\n") if isinstance(content, str) else content)
    return found


def test_example():
    tip = (pathlib.Path(__file__).parent.parent / "examples" / "tip.eml").read_bytes()
    code, raw, review = scrub(tip)
    top, note, readings, _, memo, page, logo, notice = valid_parts(raw)
    assert code == 1 and raw.count(b"acme") == 1
    assert readings.get_filename() in note.get_content()
    assert readings.get_payload(decode=True) == b"site,ppm\nnorth,410\n"
    assert top["References"] == memo["Message-ID"] != top["Message-ID"]
    assert f'"cid:{logo["Content-ID"].strip("<>")}"' in page.get_content()
    assert "withheld" in notice.get_content()
    assert 'Part 1.1, line 2: "jdoe@acme.example"' in review
    assert "attachment contents remain unexamined" in review

    # Mail programs take two messages with one ID for the same message.
    assert valid_parts(scrub(tip)[1])[0]["Message-ID"] != top["Message-ID"]


def test_example_redacted():
    """This is README.md's second run."""
    tip = (pathlib.Path(__file__).parent.parent / "examples" / "tip.eml").read_bytes()
    code, raw, review = scrub(tip, "--redact", "--term", "they read it", "--drop", "1.2")
    assert "Don't write to [redacted-1], [redacted-2]." in valid_parts(raw)[1].get_content()
    assert b"acme" not in raw and b"c2l0ZSxwcG0" not in raw
    assert '- Part 1.1, line 2: "jdoe@acme.example" is now [redacted-1].' in review
    assert code == 1 and "Part 1.4" in review  # winmail.dat is withheld anyway.


def random_message(rng, depth):
    text, charset = rng.choice([("café = 5", "latin-1"), ("証拠です", "iso-2022-jp"), ("да", "koi8-r")])
    message = EmailMessage()
    message["From"] = "Sécret Secret <secret@secret.example>"
    message["X-Secret"] = "secret " * 30
    message["Subject"] = " ".join([text] * rng.randint(1, 12))
    transfer = rng.choice(["base64", "quoted-printable"])
    message.set_content(text * rng.randint(1, 60) + "\n", charset=charset, cte=transfer)
    if rng.random() < 0.5:
        message.add_alternative(f"<p>{text}</p>\n", subtype="html")
    for _ in range(rng.randint(0, 3)):
        if depth < 3 and rng.random() < 0.4:
            message.add_attachment(random_message(rng, depth + 1))
        else:
            name = "sécret secret " * rng.randint(1, 9) + ".pdf"
            message.add_attachment(rng.randbytes(rng.randint(0, 300)), "image", "png", filename=name)
    return message


def test_random_messages():
    rng = random.Random(1)
    for _ in range(100):
        tip = random_message(rng, 0).as_bytes(policy=rng.choice([email.policy.SMTP, email.policy.default]))
        before = list(email.message_from_bytes(tip, policy=email.policy.default).walk())
        code, raw, review = scrub(tip)
        after = valid_parts(raw)
        assert code == 0, review
        assert evidence(after) == evidence(before)
        assert b"secret" not in raw.lower()
        assert not any(part.get_boundary().encode() in raw for part in before if part.get_boundary())


def test_large_message():
    """Few mail servers accept more than 50 MB."""
    contents = random.Random(2).randbytes(30_000_000)
    message = EmailMessage()
    message["From"] = "jane@acme.example"
    message.set_content("Nothing to see in this line of the café's report.\n" * 200_000 + "jane@acme.example\n")
    message.add_attachment(contents, "application", "pdf", filename="report.pdf")
    code, raw, review = scrub(message.as_bytes())
    assert code == 1 and 'line 200001: "jane@acme.example"' in review
    assert valid_parts(raw)[2].get_content() == contents


def test_large_log():
    """Of all these IP addresses, only the header's two are listed."""
    lines = [f"09:14:03 10.{n >> 16}.{n >> 8 & 255}.{n & 255}:443 [2001:db8::{n >> 16:x}:{n & 65535:x}]" for n in range(400_000)]
    header = "Received: from pc ([10.0.0.7]) by mx ([IPv6:2001:DB8:0:0:0:0:1:0])\nContent-Type: text/x-log\n\n"
    code, _, review = scrub((header + "\n".join(lines)).encode())
    assert code == 1 and review.count("an IP address") == 2
    assert 'line 8 of the attachment: "10.0.0.7"' in review
    assert 'line 65537 of the attachment: "2001:db8::1:0"' in review


def test_large_redaction():
    """It has 20 MB of text, with details on every line."""
    text, html, count = "{} wrote to {} from the café, at {}.\n", '<p><b>{}</b>{} <a href="/?u={}">{}</a></p>\n', 130_000
    message = EmailMessage()
    message["From"] = "Jane Doe <jdoe@acme.example>"
    message["X-IP"] = "203.0.113.7"
    message.set_content(text.format("Jane Doe", "JDOE@acme.example", "203.0.113.7") * count)
    line = html.format("jdoe", "@acme.example", "jdoe%2540acme.example", "555&nbsp;010")
    message.add_alternative(line * count, subtype="html")
    code, raw, _ = scrub(message.as_bytes(), "--redact", "--term", "555 010")
    assert code == 0 and evidence(valid_parts(raw)) == [
        text.format("[redacted-1]", "[redacted-2]", "[redacted-3]") * count,
        html.format("[redacted-2]", "", "[redacted-2]", "[redacted-4]") * count,
    ]


def test_large_quoted_reply():
    """It has 20 MB of paragraphs that are wrapped at 72 columns, at each word in turn."""
    sentence = "said {} of the café, the {} on ({} that Monday."
    original = sentence.format("Maria Santos", "night shift supervisor", "555) 010-7788")
    redacted = sentence.format("[redacted-1]", "[redacted-2]", "[redacted-3]")
    starts, count = ["x" * (1 + n % 70) for n in range(300)], 230
    lines = [line for start in starts for line in textwrap.wrap(f"{start} {original}", 72)]
    message = EmailMessage()
    message["Cc"] = "Maria Santos <ms@acme.example>"
    message.set_content("".join(f"> > {line}\n" for line in lines) * count)
    message.add_alternative("".join(f"&gt; {line}<br>\n" for line in lines) * count, subtype="html")
    terms = ["--term", "night shift supervisor", "--term", "555 010 7788"]
    code, raw, _ = scrub(message.as_bytes(), "--redact", *terms)
    text, html = evidence(valid_parts(raw))
    words = " ".join(f"{start} {redacted}" for start in starts).split() * count
    assert code == 0 and text.count("> > ") == html.count("&gt; ") == len(lines) * count
    assert html.replace("&gt;", "").replace("<br>", "").split() == words
    assert text.replace(">", "").split() == words


def test_large_named_and_hyphenated():
    """It has 20 MB of mentions and names that are wrapped at a hyphen, and 2,000 named files."""
    line, files, count = "> The order in {} came from {}\n> {} on Monday.\n", range(2000), 150
    message = EmailMessage()
    message["Cc"] = "Maria Santos-Cruz <ms@acme.example>"
    message.set_content("".join(line.format(f"memo{n}.pdf", "Maria Santos-", "Cruz") for n in files) * count)
    for n in files:
        message.add_attachment(b"%d" % n, "application", "pdf", filename=f"memo{n}.pdf")
    names = [f"--name=1.{n + 2}=exhibit_{n}" for n in files]
    code, raw, _ = scrub(message.as_bytes(), "--redact", *names)
    _, text, *attached = valid_parts(raw)
    assert code == 0 and evidence([text]) == [
        "".join(line.format(f"exhibit_{n}", "[redacted-1]", "") for n in files) * count
    ]
    assert [(part.get_filename(), part.get_content_type(), part.get_content()) for part in attached] == [
        (f"exhibit_{n}", "application/pdf", b"%d" % n) for n in files
    ]


def test_hostile_sizes():
    """Each of these once took time or memory in proportion to the square of its size."""
    long, count = "c" * 4_000_000, 200_000
    inner = "Content-Type: multipart/mixed; boundary=b\n" + "\n--b\n\nx" * count + "\n--b--"
    tip = f"Content-Type: multipart/mixed; boundary={long}\n\n--{long}\n{inner}\n--{long}--"
    code, raw, _ = scrub(tip.encode())
    assert code == 0 and raw.count(b"text/plain") == count

    tip = "X" * 100_000 + ": " + " ".join(f"u{n}@x" for n in range(20_000)) + "\n\nu7@x"
    code, _, review = scrub(tip.encode())
    assert code == 1 and '"u7@x"' in review and len(review) < 2000

    names = ["a.pdf " * n + "a.pdf" for n in range(500)]
    files = "".join(f'\n--b\nContent-Type: a/b; name="{name}"\n\nx' for name in names)
    tip = f"Content-Type: multipart/mixed; boundary=b\n\n--b\n\n{'a.pdf ' * 300_000}, a.pdf{files}\n--b--"
    code, raw, _ = scrub(tip.encode())
    assert code == 0 and evidence(valid_parts(raw))[0] == "attachment-500.pdf " * 600 + ", attachment-1.pdf"


if __name__ == "__main__":
    test_example()
    test_example_redacted()
    test_random_messages()
    test_large_message()
    test_large_log()
    test_large_redaction()
    test_large_quoted_reply()
    test_large_named_and_hyphenated()
    test_hostile_sizes()
