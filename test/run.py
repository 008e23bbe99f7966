#!/usr/bin/env python3
"""Tries the built server with real sockets and files."""
import json
import os
import subprocess
import urllib.request


class Server:
    def __init__(self):
        self.token = ""
        self.start()
        self.token = self.post("/login", {"name": "chief", "password": "a long password"})["token"]

    def start(self):
        settings = dict(os.environ, ADMIN_NAME="chief", ADMIN_PASSWORD="a long password")
        self.process = subprocess.Popen(
            [os.environ["PROGRAM"]], env=settings, stdout=subprocess.PIPE
        )
        assert self.process.stdout.readline(), "the server didn't start"

    def kill(self):
        self.process.kill()
        self.process.wait()

    def send(self, path, body=None, content_type="application/json"):
        headers = {"Content-Type": content_type}
        if self.token:
            headers["Authorization"] = "Bearer " + self.token
        request = urllib.request.Request(os.environ["URL"] + path, body, headers)
        with urllib.request.urlopen(request, timeout=300) as reply:
            return reply.read()

    def post(self, path, body):
        return json.loads(self.send(path, json.dumps(body).encode()))


def main():
    server = Server()
    try:
        assert server.post("/batches", {"title": "Harbor"})["title"] == "Harbor"
        server.process.terminate()
        assert server.process.wait(30) == 0, "the server didn't stop cleanly"
    finally:
        server.kill()


if __name__ == "__main__":
    main()
