#!/usr/bin/env python3
"""Fills the reading list to its limit, and tries dumps of awkward shapes.

Set PROGRAM to the built server, and PORT to a free port. Arguments choose among the cases.
"""
import os
import sys
import tempfile
import textwrap
import time

sys.path.insert(0, os.path.join(os.path.dirname(__file__), "..", "test"))
from run import MIB, Server, full_lists, office_dump


def full_list(server, boilerplate):
    for number in range(5):
        batch, _ = server.upload(office_dump(2_000 * number, words=61))
        passages = [f"b{number} {text}" for text in boilerplate.get("passages", [])]
        server.declare(batch, dict(boilerplate, passages=passages))
        counts = server.accept(batch)["counts"]
        assert counts == {"kept": 2_000, "set_aside": 18_000, "reconstructed": 2_000, "differences": 0}
    assert server.refusal(server.upload(["one more"])[0] + "/proposal", {}) == "list_full"


def words(seed, count):
    return " ".join(f"w{seed}x{at}" for at in range(count))


def printed(number, body):
    date = f"{1 + number // 1440} Mar 2021 {number // 60 % 24}:{number % 60:02}"
    return f"From: Ann\nTo: Ann\nSent: {date}\nSubject: RE: Bill\n\n{body}\n\n"


def long_chain():
    history = ""
    for number in range(900):
        history = printed(number, words(number, 10)) + history
        yield history


def in_html(number, plain, html):
    return (
        f"From: Ann\nMessage-ID: <{number}@city>\nSubject: Job {number // 2}\n"
        "Content-Type: multipart/alternative; boundary=b\n\n"
        f"--b\n\n{plain}\n--b\nContent-Type: text/html\n\n{html}<img alt=Seal>\n--b--\n"
    )


def html_pairs():
    for number in range(0, 20_000, 2):
        said = words(number, 120)
        yield in_html(number, f"*{said}*", f"<div><b>{said}</b></div>")
        yield in_html(number + 1, f"Why?\n> *{said}*", f"Why?<blockquote><b>{said}</b></blockquote>")


def raw(number, body):
    return f"Message-ID: <{number}@city>\nNote: box {number}\n" + printed(number, body)


def carrying(number, messages):
    parts = "".join(f"--b{number}b\nContent-Type: message/rfc822\n\n{each}\n" for each in messages)
    return (
        f"From: Bo\nSubject: Fwd: Bill\nContent-Type: multipart/mixed; boundary=b{number}b\n\n"
        f"--b{number}b\n\nSee {number}.\n{parts}--b{number}b--\n"
    )


def attached_pairs():
    for number in range(10_000):
        original = raw(number, words(number, 290))
        yield from [original, carrying(number, [original])]


def attached_digest():
    originals = [raw(number, words(number, 120)) for number in range(4_900)]
    copies = [carrying(0, originals)] * 4
    return copies + originals + copies


def deeply_attached(number):
    """Nearly 8 MiB of short lines, within 99 messages, of which up to seven are encoded."""
    plain = "Content-Type: message/rfc822\n\n"
    encoded = "Content-Transfer-Encoding: quoted-printable\n" + plain
    return encoded * number + plain * (99 - number) + raw(number, "a b c d\n" * (MIB - 1_000))


# Each gives its messages, and how many of them are kept.
SHAPES = {
    "copies": lambda: ([printed(0, words(0, 400))] * 20_000, 1),
    "thanks": lambda: ([printed(n, "Thanks\n> Thanks") for n in range(20_000)], None),
    "long_chain": lambda: (list(long_chain()), 1),
    "all_missing": lambda: (
        [printed(n, "Hi\n\n" + "".join(printed(0, words(f"{n}y{k}", 20)).replace("Ann", f"C{n}y{k}") for k in range(8)))
         for n in range(20_000)], 20_000),
    "all_misquoted": lambda: (
        [printed(0, words(0, 400))]
        + [printed(n, "No\n\n" + printed(0, f"{words(0, 400)} {n}")) for n in range(1, 20_000)], 20_000),
    "largest_messages": lambda: (
        [printed(0, words(0, 750_000))]
        + [printed(n, "No\n\n" + printed(0, f"{n} {words(0, 750_000)}")) for n in range(1, 8)], 8),
    "digest": lambda: (
        [printed(n, words(n, 40)) for n in range(5_000)]
        + ["Subject: Digest\n\n" + "".join(printed(n, words(n, 40)) for n in range(5_000))], 1),
    "excerpts": lambda: (
        [printed(0, words(0, 100_000))]
        + [printed(n, "No\n\n" + printed(0, f"w0x{n} is wrong")) for n in range(1, 2_000)], 2_000),
    "html_pairs": lambda: (list(html_pairs()), 10_000),
    "attached_pairs": lambda: (list(attached_pairs()), 10_000),
    "attached_digest": lambda: (attached_digest(), 1),
    "deeply_attached": lambda: ([deeply_attached(n) for n in range(8)], 8),
    "all_retitled": lambda: (
        [printed(0, words(0, 400))]
        + [printed(n, "No\n\n" + printed(0, words(0, 400)).replace("Bill", f"Bill {n}")) for n in range(1, 20_000)],
        20_000),
    "blank_lines": lambda: (["\n".join(["a"] + [">", ""] * (2 * MIB))], 1),
    "many_marks": lambda: ([("Ann wrote:\n" + ">" * 1_000 + " a\n") * 8_000], 1),
}


def nearly(last):
    """Lists that a text of nothing but "a" matches up to their last word, or from their second."""
    long = "a " * 1_990
    texts = [f"{long}{last}{at}" if at % 2 else f"{last}{at} {long}" for at in range(100)]
    return {"stamps": [f"{text} x{{n}}" for text in texts[:20]], "passages": texts}


# The store takes 64 MiB for a thread. With all 100, the `quoted_in` lists just pass that.
LONG_PASSAGES = full_lists()["passages"][:95]

# These have boilerplate too.
SHAPES |= {
    "near_misses": lambda: ([printed(n, f"{n}\n" + ("a " * 35 + "\n") * 4_700) for n in range(200)], 200, nearly("b")),
    "short_near_misses": lambda: ([printed(n, f"{n}\n" + "a\n" * (4 * MIB - 100)) for n in range(8)], 8, nearly("b")),
    "nested_passages": lambda: (
        [printed(n, f"{n}\n" + ("a " * 7 + "\n") * 22_000) for n in range(200)], 200,
        {"passages": ["a " * (7 * at + 8) for at in range(100)]}),
    "wrong_digits": lambda: (
        [printed(n, f"{n}\n" + ("x1 " * 20 + "\n") * 5_400) for n in range(200)], 200,
        {"stamps": ["x1 x{n} " * 499 + f"x1 x{at + 2}" for at in range(20)]}),
    "all_stamps": lambda: (
        [printed(n, f"{n}\n" + "CITY-000001\n" * 270) for n in range(20_000)], 20_000, full_lists()),
    "all_passages_removed": lambda: (
        [printed(0, "\n".join([words(0, 300)] + LONG_PASSAGES))]
        + [printed(n, "No\n\n" + printed(0, words(0, 300))) for n in range(1, 20_000)], 20_000, full_lists()),
}


def linked(seed, count):
    return " ".join(f"w{at}<tel:{seed}x{at}>" for at in range(count))


def quoting_each(original, quotations):
    return [printed(0, original)] + [printed(n + 1, "No\n\n" + printed(0, each)) for n, each in enumerate(quotations)]


# These have links.
SHAPES |= {
    "only_links": lambda: (quoting_each("a<tel:>" * 1_190_000, ["a<tel:>" * 1_190_000] * 7), 7),
    "nested_links": lambda: (quoting_each("a", ["a" + "\n<tel:" * 1_190_000 + ">" * 1_190_000] * 7), 7),
    "unclosed_links": lambda: (quoting_each("a", ["a" + "<tel:" * 800_000 + " >" * 800_000] * 7), 8),
    "all_relinked": lambda: (quoting_each(linked(0, 150), [linked(n, 150) for n in range(1, 20_000)]), 20_000),
    "largest_relinked": lambda: (quoting_each(linked(0, 360_000), [f"{n} {linked(n, 360_000)}" for n in range(1, 5)]), 5),
    "linked_excerpts": lambda: (quoting_each(linked(0, 100_000), [f"w{n}<tel:1> is wrong" for n in range(1, 2_000)]), 2_000),
    "lines_of_links": lambda: (
        [printed(n, f"On {n}\n" + "<tel:>a\n" * 1_000_000) for n in range(8)], 8, full_lists()),
}


def marked_chain(first, length, count):
    """Each message has all of the one before behind marks, with no heading."""
    history = []
    for number in range(first, first + length):
        history = textwrap.wrap(words(number, count), 72) + [">" + line for line in history]
        yield printed(number, "\n".join(history))


def staircase(number):
    return "".join(">" * depth + f"w{number}y{depth}\n" for depth in range(1_000)) + ">" * 1_000 + words(0, 700_000)


def signed(number, count):
    return words(number, count).replace(" ", " > ")


# These have marked lines with no heading.
SHAPES |= {
    "marked_chains": lambda: ([text for n in range(2_000) for text in marked_chain(10 * n, 10, 55)], 2_000),
    "long_marked_chain": lambda: (list(marked_chain(0, 600, 8)), 1),
    "staircases": lambda: (quoting_each(staircase(0), [staircase(0)] * 3), 3),
    "wrapped_signs": lambda: (quoting_each(signed(0, 600_000), [signed(0, 600_000).replace(" >", "\n>")] * 7), 7),
    "many_indents": lambda: (["Ann wrote:\n> a\n> > b\n" * 100_000], 1),
}


def try_shape(server, name):
    texts, kept, *boilerplate = SHAPES[name]()
    batch, _ = server.upload(texts)
    if boilerplate:
        server.declare(batch, boilerplate[0])
    counts = server.accept(batch)["counts"]
    assert counts["kept"] + counts["set_aside"] == len(texts) and kept in (None, counts["kept"])
    began = time.monotonic()
    server.get("/reading-list/" + server.get("/reading-list")["items"][0]["id"])
    print(f"{time.monotonic() - began:.1f} s to read its first thread")


LISTS = {"full_list": {}, "full_list_with_boilerplate": full_lists()}

for name in sys.argv[1:] or [*SHAPES, *LISTS]:
    print(name, flush=True)
    with tempfile.TemporaryDirectory() as folder:
        os.environ.update(DATA=folder, URL="http://127.0.0.1:" + os.environ["PORT"])
        server = Server()
        try:
            full_list(server, LISTS[name]) if name in LISTS else try_shape(server, name)
        finally:
            server.kill()
