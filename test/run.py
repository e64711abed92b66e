#!/usr/bin/env python3
"""Runs the built server on real sockets and files."""
import http.client
import json
import os
import subprocess

token = ""


def start():
    settings = dict(os.environ, ADMIN_NAME="ada", ADMIN_PASSWORD="a long password")
    server = subprocess.Popen([os.environ["PROGRAM"]], env=settings, stdout=subprocess.PIPE)
    assert server.stdout.readline(), "the server didn't start"
    return server


def call(method, path, body=None, status=200):
    headers = {"content-type": "application/json"}
    if token:
        headers["authorization"] = f"Bearer {token}"
    connection = http.client.HTTPConnection("127.0.0.1", int(os.environ["PORT"]), timeout=60)
    connection.request(method, path, None if body is None else json.dumps(body), headers)
    response = connection.getresponse()
    text = response.read()
    connection.close()
    assert response.status == status, (method, path, response.status, text[:300])
    return json.loads(text) if text else None


def post(path, body):
    return call("POST", path, body, 201)


server = start()
try:
    token = call("POST", "/login", {"name": "ada", "password": "a long password"})["token"]
    fixture = {"id": "F" * 64, "model": "m" * 200}
    post("/fixtures", fixture)

    # It's really on the disk.
    server.kill()
    server.wait()
    server = start()
    call("POST", "/fixtures", fixture, 409)

    server.terminate()
    assert server.wait(30) == 0, "the server didn't stop cleanly"
finally:
    server.kill()
