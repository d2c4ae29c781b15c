#!/usr/bin/env python3
"""Tries the built server on a real socket and clock, with a large rules file and large requests."""
import json
import os
import random
import socket
import subprocess
import time
from datetime import datetime, timedelta, timezone

PORT = int(os.environ["PORT"])
MAX_REQUEST_SIZE = 8192
WEEKDAYS = ["monday", "tuesday", "wednesday", "thursday", "friday", "saturday", "sunday"]
DETAILS = [f"detail-{n}" for n in range(12)]  # 4,096 combinations, the most that's allowed
TRUSTED = [f"trusted-{n}" for n in range(20)]  # A step depends on each of the first half.


def large_rules():
    options = {answer: {"name": {"en": answer}} for answer in ["yes", "no"]}
    daily = {"days": [{"weekday": weekday} for weekday in WEEKDAYS]}
    shuffler = random.Random(1)
    return {
        "languages": ["en"],
        "readings": {chr(0x4E00 + n): "かみ" for n in range(100)},
        "categories": {name: {"name": {"en": name}} for name in ["burnable", "metal"]},
        "details": {name: {"question": {"en": name}, "options": options} for name in DETAILS}
        | {id: {"question": {"en": id}, "options": options, "usually": "no"} for id in TRUSTED},
        "items": {
            f"item-{n}": {
                "name": {"en": f"household thing {n}"},
                "also": [f"シナモノ{n}", chr(0x4E00 + n)],
            }
            for n in range(5000)
        },
        "rules": [{"items": ["item-4000"], "category": "metal"}]
        + [
            {"when": {name: ["yes"] for name in shuffler.sample(DETAILS, 8)}, "category": "metal"}
            for _ in range(100)
        ],
        "otherwise": "burnable",
        "steps": [{"when": {name: ["yes"]}, "text": {"en": name}} for name in TRUSTED[:10]],
        "areas": {
            "all": {
                "blocks": [f"{chome}-{block}" for chome in range(1, 10) for block in range(1, 60)],
                "cutoff": "08:00",
                "rounds": {"burnable": daily, "metal": daily},
            }
        },
        "calendar_ends": "9999-12-31",
    }


def new_display():
    display = socket.socket(socket.AF_INET, socket.SOCK_DGRAM)
    display.settimeout(30)
    display.connect(("127.0.0.1", PORT))
    return display


def encode(**request):
    return json.dumps({"block": "九丁目五十九番", **request}, ensure_ascii=False).encode()


def ask(label, **request):
    with new_display() as display:
        started = time.monotonic()
        display.send(encode(**request).ljust(MAX_REQUEST_SIZE))
        reply = json.loads(display.recv(65536))
        print(f"{label}: {(time.monotonic() - started) * 1000:.1f} ms")
        return reply


def check_real_clock():
    before = datetime.now(timezone.utc)
    reply = ask("an answer", item="しなもの４９９９", details={name: "no" for name in DETAILS})
    cutoff = datetime.fromisoformat(reply["collection"]["put_out_by"])
    assert before < cutoff <= datetime.now(timezone.utc) + timedelta(days=1), reply


def check_largest_requests():
    assert ask("the most combinations", item="item-1")["type"] == "question"
    assert len(ask("a typo", item="houshold thing 77")["suggestions"]) == 3
    assumed = ask("the most combinations, with assumptions", item="item-4000")["assumed"]
    assert [assumption["detail"] for assumption in assumed] == TRUSTED[:10]
    alike = ask("a sound that many share", item="カミ")["suggestions"]
    assert [item["id"] for item in alike] == [f"item-{n}" for n in range(100)]
    assert ask("the longest language", item="?", language="e-" * 4000)["type"] == "unknown_item"
    # U+FDFA grows the most when it's normalized.
    for text in ["x" * 8000, "ア" * 2700, "\ufdfa" * 2700, "a" + "\u0323\u0301" * 2000, "9" * 8000]:
        assert ask("the longest name", item=text)["type"] == "unknown_item"
        assert ask("the longest block", item="item-1", block=text)["code"] == "unknown_block"
    assert ask("the most lone accents", item="´" * 4000)["type"] == "unknown_item"


def check_what_gets_no_reply():
    with new_display() as display:
        display.send(encode(id=1, item="item-1").ljust(MAX_REQUEST_SIZE + 1))
        display.send(b"[" * MAX_REQUEST_SIZE)
        display.send(b"")
        display.send(encode(id=2, item="item-1"))
        assert json.loads(display.recv(65536))["id"] == 2


def check_many_displays():
    displays = [new_display() for _ in range(50)]
    for n, display in enumerate(displays):
        display.send(encode(id=n, item=f"item-{n}", details={name: "yes" for name in DETAILS}))
    for n, display in enumerate(displays):
        with display:
            reply = json.loads(display.recv(65536))
        assert (reply["id"], reply["item"]["id"]) == (n, f"item-{n}"), reply
        assert reply["category"]["id"] == "metal", reply


with open("rules.json", "w") as file:
    json.dump(large_rules(), file)

command = [os.environ["PROGRAM"], "--listen", f"127.0.0.1:{PORT}", "--rules", "rules.json"]
with subprocess.Popen(command, stdout=subprocess.PIPE) as server:
    try:
        assert server.stdout.readline().startswith(b"listening on")
        check_real_clock()
        check_largest_requests()
        check_what_gets_no_reply()
        check_many_displays()
    finally:
        server.terminate()
assert server.returncode == 0
