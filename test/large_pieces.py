#!/usr/bin/env python3
"""Has the built program redact a large tip that's full of things that have to stay."""
import base64
import random
import sys
from email.message import EmailMessage

sys.dont_write_bytecode = True
from real_mail import evidence, scrub, valid_parts


def test_large_pieces_and_lookalikes():
    """It has a picture of 10 MB, and 10 MB of pieces, wrapped mentions and words beside addresses."""
    picture = base64.encodebytes(random.Random(3).randbytes(7_500_000)).decode()
    line, count = "<p>{} paid $144710 for {}, not {}.</p><a>{}</a>Don't, Ma&ntilde;<b>ana</b>.\n", 70_000
    page = f'<img src="data:image/png;base64,{picture}">'
    message = EmailMessage()
    message["From"] = "Ana Ed Li <al@acme.example>"
    before = line.format("Ed", "mk-<br>readings.csv", "readings.csv", "home@mail.example")
    message.set_content(page + before * count, subtype="html")
    for name in ("mk-readings.csv", "readings.csv"):
        message.add_attachment(b"x", "application", "pdf", filename=name)
    code, raw, review = scrub(message.as_bytes(), "--redact", "--term", "4471")
    after = line.format("[redacted-1]", "[redacted-2]<br>", "attachment-2.csv", "[redacted-3]")
    assert code == 1 and evidence(valid_parts(raw))[0] == page + after * count
    assert all(f'"{piece}", a ' in review for piece in ("ana", "ed", "li", "4471"))


test_large_pieces_and_lookalikes()
