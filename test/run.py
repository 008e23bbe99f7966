#!/usr/bin/env python3
"""Takes the largest batch that's allowed through the built server, with real sockets and files."""
import json
import os
import random
import re
import subprocess
import textwrap
import time
import urllib.error
import urllib.request

MIB = 1 << 20
DISCLAIMER = "This message may be a public record."
OFFICE_COUNTS = {"kept": 2_000, "set_aside": 18_000, "reconstructed": 2_000, "differences": 0}


class Server:
    def __init__(self):
        self.token = ""
        self.start()
        self.token = self.post("/login", {"name": "chief", "password": "a long password"})["token"]

    def start(self):
        settings = dict(os.environ, ADMIN_NAME="chief", ADMIN_PASSWORD="a long password")
        self.process = subprocess.Popen(
            [os.environ["PROGRAM"]], env=settings, stdout=subprocess.PIPE
        )
        assert self.process.stdout.readline(), "the server didn't start"

    def kill(self):
        self.process.kill()
        self.process.wait()

    def send(self, path, body=None, content_type="application/json", method=None):
        headers = {"Content-Type": content_type}
        if self.token:
            headers["Authorization"] = "Bearer " + self.token
        request = urllib.request.Request(os.environ["URL"] + path, body, headers, method=method)
        with urllib.request.urlopen(request, timeout=300) as reply:
            return reply.read()

    def post(self, path, body):
        return json.loads(self.send(path, json.dumps(body).encode()))

    def get(self, path):
        return json.loads(self.send(path))

    def upload(self, texts):
        """Returns the path of a new batch that has these messages, and their ids."""
        batch, ids = "/batches/" + self.post("/batches", {"title": "Harbor"})["id"], []
        step = -(-len(texts) // 4)
        for start in range(0, len(texts), step):
            messages = [{"text": text} for text in texts[start : start + step]]
            ids += self.post(batch + "/messages", {"messages": messages})["ids"]
        return batch, ids

    def declare(self, batch, boilerplate):
        self.send(batch + "/boilerplate", json.dumps(boilerplate).encode(), method="PUT")

    def accept(self, batch):
        """Returns the proposal that was accepted."""
        began = time.monotonic()
        proposal = self.post(batch + "/proposal", {})
        self.post(batch + "/accept", {"proposal": proposal["id"]})
        print(f"{time.monotonic() - began:.1f} s for {proposal['counts']}", flush=True)
        return proposal

    def refusal(self, path, body):
        try:
            self.post(path, body)
        except urllib.error.HTTPError as reply:
            return json.load(reply)["error"]


def office_thread(number, words):
    """Ten messages, each of which quotes the whole of the one before."""
    rng, texts, history = random.Random(number), [], ""
    for turn in range(10):
        sender, date = f"Clerk{rng.randrange(50)}", f"{1 + number % 28} Mar 2021 {9 + turn}:{number % 60:02}"
        said = " ".join(f"w{rng.randrange(5000)}" for _ in range(words))
        body = textwrap.fill(said, 72) + "\n\n" + history
        texts.append(f"From: {sender}\nSent: {date}\nSubject: Job {number}\n\n{body}")
        rewrapped = textwrap.fill(said, 60) + "\n\n" + history
        if number % 2:
            history = f"On {date}, {sender} wrote:\n" + textwrap.indent(rewrapped, "> ")
        else:
            history = f"From: {sender}\nSent: {date}\nSubject: Job {number}\n\n{rewrapped}"
    return texts


def office_dump(first_thread, words):
    """20,000 messages. The fourth of each thread is withheld, and the last comes twice."""
    texts = []
    for number in range(first_thread, first_thread + 2_000):
        thread = office_thread(number, words)
        texts += thread[:3] + thread[4:] + thread[-1:]
    return texts


def full_lists():
    """20 stamps and 100 passages. Most take about 4,000 bytes, and differ only at their ends."""
    rng = random.Random(0)
    long = " ".join(f"w{rng.randrange(1000, 5000)}" for _ in range(664))
    return {
        "stamps": ["CITY-{n}", "Page {n} of {n}"] + [f"{long} w{{n}} s{at}" for at in range(18)],
        "owner_line": True,
        "passages": [DISCLAIMER] + [f"{long} p{at}" for at in range(99)],
    }


def as_released(texts, passages):
    """Each has an owner's line, two stamps and a disclaimer, and some have a long passage too."""
    return [
        f"CITY-{at}\nRay, Bo\n\n{text}\n{DISCLAIMER}\n"
        + (textwrap.fill(passages[1 + at // 100 % 99], 72) if at % 100 == 9 else "")
        + "\nPage 1 of 1"
        for at, text in enumerate(texts)
    ]


def largest_batch_with_boilerplate():
    server = Server()
    try:
        lists = full_lists()
        texts = as_released(office_dump(0, words=76), lists["passages"])
        assert 60 * MIB < sum(map(len, texts)) <= 64 * MIB, sum(map(len, texts)) / MIB
        batch, _ = server.upload(texts)
        server.declare(batch, lists)
        proposal = server.accept(batch)
        assert (proposal["threads"], proposal["counts"]) == (2_000, OFFICE_COUNTS), proposal["counts"]
        found = {key: [each["uploads"] for each in proposal["boilerplate"][key]] for key in ["stamps", "passages"]}
        assert found["stamps"] == [20_000] * 2 + [0] * 18, found
        assert found["passages"] == [20_000, 3, 3] + [2] * 97, found
    finally:
        server.kill()


def with_links(texts):
    """Each later message of a thread has more links after the words that end in 00."""
    return [re.sub(r"\bw\d*00\b", r"\g<0>" + r"<http://\g<0>>" * (at % 10), text) for at, text in enumerate(texts)]


def largest_batch_with_links():
    server = Server()
    try:
        texts = with_links(office_dump(0, words=68))
        assert 60 * MIB < sum(map(len, texts)) <= 64 * MIB, sum(map(len, texts)) / MIB
        proposal = server.accept(server.upload(texts)[0])
        assert (proposal["threads"], proposal["counts"]) == (2_000, OFFICE_COUNTS), proposal["counts"]
    finally:
        server.kill()


def largest_batch():
    server = Server()
    try:
        texts = office_dump(0, words=78)
        assert 60 * MIB < sum(map(len, texts)) <= 64 * MIB, sum(map(len, texts)) / MIB
        batch, ids = server.upload(texts)
        assert server.refusal(batch + "/messages", {"messages": [{"text": ""}]}) == "batch_full"
        too_large = {"messages": [{"text": "a" * (8 * MIB + 1)}]}
        assert server.refusal(batch + "/messages", too_large) == "message_too_large"

        proposal = server.accept(batch)
        assert (proposal["threads"], proposal["counts"]) == (2_000, OFFICE_COUNTS), proposal["counts"]

        # It's really on the disk.
        server.kill()
        server.start()
        assert server.send("/messages/" + ids[-1]).decode() == texts[-1]
        later, _ = server.upload([office_thread(0, words=78)[3]])
        proposal = server.accept(later)
        assert len(proposal["gaps_filled"]) == 1 and proposal["replaces"] == [ids[0]]
        statuses = [entry["status"] for entry in server.get("/reading-list/" + ids[0])["items"]]
        assert statuses == ["set_aside"] * 9 + ["kept", "set_aside"], statuses

        server.process.terminate()
        assert server.process.wait(30) == 0, "the server didn't stop cleanly"
    finally:
        server.kill()


def largest_mbox():
    server = Server()
    try:
        body = "From March 8, 2021 at 9:00 we pay.\nNote: in cash\n" * 32
        texts = [f"From: Ann\nSubject: Job {number}\n\n{body}" for number in range(20_000)]
        file = "".join(f"From - Thu Mar  4 09:05:00 2021\n{text}\n" for text in texts).encode()
        assert 30 * MIB < len(file) <= 32 * MIB, len(file) / MIB
        batch = "/batches/" + server.post("/batches", {"title": "Harbor"})["id"]
        ids = json.loads(server.send(batch + "/files", file, "application/mbox"))["ids"]
        assert len(ids) == len(texts) and server.send("/messages/" + ids[-1]).decode() == texts[-1]
    finally:
        server.kill()


if __name__ == "__main__":
    largest_batch()
    os.environ["DATA"] = "stamped"
    largest_batch_with_boilerplate()
    os.environ["DATA"] = "linked"
    largest_batch_with_links()
    os.environ["DATA"] = "mbox"
    largest_mbox()
