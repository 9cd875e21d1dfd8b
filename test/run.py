#!/usr/bin/env python3
"""Runs the built server on real sockets, with the most lanes and the longest reply it allows."""
import json
import os
import socket
import subprocess
from concurrent.futures import ThreadPoolExecutor

PORT = int(os.environ["PORT"])
TOKENS = {f"handheld-{index}": os.urandom(16).hex() for index in range(20)}


def start(lanes):
    with open("lanes.json", "w") as file:
        json.dump(lanes, file)
    handhelds = ",".join(f"{name}:{token}" for name, token in TOKENS.items())
    server = subprocess.Popen(
        [os.environ["PROGRAM"], f"--listen=127.0.0.1:{PORT}", "--lanes=lanes.json", "--data=data"],
        env={**os.environ, "HANDHELDS": handhelds},
        stdout=subprocess.PIPE,
    )
    assert server.stdout.readline().startswith(b"listening")
    return server


class Handheld:
    def __init__(self, token):
        self.token, self.number = token, 0
        self.socket = socket.socket(socket.AF_INET, socket.SOCK_DGRAM)
        self.socket.settimeout(1)

    def ask(self, request):
        self.number += 1
        return self.repeat(request)

    def ask_until_free(self, request):
        for _ in range(1_000):
            reply = self.ask(request)
            if not reply.startswith("ERR busy "):
                return reply
        raise AssertionError(f"{request} is always busy")

    def repeat(self, request):
        """Retransmits until it's answered, and skips the replies to earlier requests."""
        for _ in range(60):
            datagram = f"{self.token} {self.number} {request}".encode()
            self.socket.sendto(datagram, ("127.0.0.1", PORT))
            try:
                while True:
                    number, reply = self.socket.recv(8192).decode().rstrip().split(" ", 1)
                    if int(number) == self.number:
                        return reply
            except socket.timeout:
                pass
        raise AssertionError(f"no reply to {request}")


handhelds = [Handheld(token) for token in TOKENS.values()]
ann = handhelds[0]
names = [f"LANE-{index:011}" for index in range(10_000)]
plates = [f"PLATE-{index:010}" for index in range(100)]


def park_and_fetch(index):
    handheld = handhelds[index]
    for car in range(5):
        request = f"PARK CAR-{index}-{car} 450 2027-03-0{car + 1}T10:00:00Z"
        reply = handheld.ask(request)
        assert reply.startswith("OK") and handheld.repeat(request) == reply, reply
    for car in range(5):
        assert handheld.ask_until_free(f"FETCH CAR-{index}-{car}").startswith("OK")
        assert handheld.ask(f"WHERE CAR-{index}-{car}") == "ERR no_such_car"
    assert handheld.ask("DONE") == "OK"


# With only one lane, each of these cars has to trap all those before it.
server = start({names[0]: 10_000})
try:
    for index, plate in enumerate(plates):
        reply = ann.ask(f"PARK {plate} 100 {2030 + index}-01-01T00:00:00.000001Z")
        assert reply == f"OK {names[0]}", reply

    server.kill()
    server.wait()
    server = start({name: 10_000 for name in names})

    listing = ann.ask(f"LANE {names[0]}").split("\n")
    assert listing[0] == "OK 0 100" and [line.split()[0] for line in listing[1:]] == plates

    job = ann.ask(f"UPDATE {plates[0]} 2029-01-01T00:00:00Z").split("\n")
    assert job == [f"OK {names[0]} 99"] + [f"{plate} {names[1]}" for plate in plates[:0:-1]], job

    job = ann.ask(f"FETCH {plates[-1]}").split("\n")
    assert job == [f"OK {names[1]} 98"] + [f"{plate} {names[1]}" for plate in plates[-2:0:-1]], job

    with ThreadPoolExecutor(len(handhelds)) as pool:
        list(pool.map(park_and_fetch, range(len(handhelds))))

    server.terminate()
    assert server.wait(30) == 0
finally:
    server.kill()
