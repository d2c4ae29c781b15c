#!/usr/bin/env python3
"""Tries the built server on a real socket and clock, with a large rules file and large requests."""
import json
import os
import random
import socket
import subprocess
import time
from datetime import date, datetime, timedelta, timezone

PORT = int(os.environ["PORT"])
MAX_REQUEST_SIZE = 8192
WEEKDAYS = ["monday", "tuesday", "wednesday", "thursday", "friday", "saturday", "sunday"]
DETAILS = [f"detail-{n}" for n in range(12)]  # 4,096 combinations, the most that's allowed
TRUSTED = [f"trusted-{n}" for n in range(20)]  # A step depends on each of the first half.
TODAY = datetime.now(timezone.utc).date()
CLOSED_MONDAYS = [TODAY + timedelta(weeks=n, days=-TODAY.weekday()) for n in range(1000)]


def large_rules():
    options = {answer: {"name": {"en": answer}} for answer in ["yes", "no"]}
    daily = {"days": [{"weekday": weekday} for weekday in WEEKDAYS]}
    shuffler = random.Random(1)
    return {
        "languages": ["en"],
        "readings": {chr(0x4E00 + n): "かみ" for n in range(100)},
        "categories": {name: {"name": {"en": name}} for name in ["burnable", "metal"]},
        "details": {name: {"question": {"en": name}, "options": options} for name in DETAILS}
        | {id: {"question": {"en": id}, "options": options, "usually": "no"} for id in TRUSTED},
        "items": {
            f"item-{n}": {
                "name": {"en": f"household thing {n}"},
                "also": [f"シナモノ{n}", chr(0x4E00 + n)],
            }
            for n in range(5000)
        },
        "rules": [{"items": ["item-4000"], "category": "metal"}]
        + [
            {"when": {name: ["yes"] for name in shuffler.sample(DETAILS, 8)}, "category": "metal"}
            for _ in range(100)
        ],
        "otherwise": "burnable",
        "steps": [{"when": {name: ["yes"]}, "text": {"en": name}} for name in TRUSTED[:10]],
        "areas": {
            "all": {
                "blocks": [f"{chome}-{block}" for chome in range(1, 10) for block in range(1, 60)],
                "cutoff": "08:00",
                "rounds": {"burnable": daily, "metal": daily},
            }
        },
        "calendar_ends": "9999-12-31",
    }


def largest_booking_and_fees():
    """Adds the longest notice, a thousand closures, the largest fees and the most stickers."""
    rules = large_rules()
    booking = {"notice": 30, "until": "19:00", "open": ["monday"]}
    rules["categories"]["metal"] |= {"method": "booking", "booking": booking}
    rules["holidays"] = [
        {
            "name": {"en": "shut"},
            "categories": ["metal"],
            "change": {"closed": {"from": str(monday), "through": str(monday)}},
        }
        for monday in CLOSED_MONDAYS
    ]
    rules["stickers"] = {str(yen): {"name": {"en": "?"}, "yen": yen} for yen in range(1, 6)}
    rules["rules"][0]["items"].append("item-4001")
    rules["fees"] = [
        {"items": ["item-4001"], "when": rule["when"], "yen": 99_999 - n}
        for n, rule in enumerate(rules["rules"][1:])
    ] + [{"when": {TRUSTED[10]: ["yes"]}, "yen": 1}, {"yen": 100_000}]
    return rules


def new_display():
    display = socket.socket(socket.AF_INET, socket.SOCK_DGRAM)
    display.settimeout(30)
    display.connect(("127.0.0.1", PORT))
    return display


def encode(**request):
    return json.dumps({"block": "九丁目五十九番", **request}, ensure_ascii=False).encode()


def ask(label, **request):
    with new_display() as display:
        started = time.monotonic()
        display.send(encode(**request).ljust(MAX_REQUEST_SIZE))
        reply = json.loads(display.recv(65536))
        print(f"{label}: {(time.monotonic() - started) * 1000:.1f} ms")
        return reply


def check_real_clock():
    before = datetime.now(timezone.utc)
    reply = ask("an answer", item="しなもの４９９９", details={name: "no" for name in DETAILS})
    cutoff = datetime.fromisoformat(reply["collection"]["put_out_by"])
    assert before < cutoff <= datetime.now(timezone.utc) + timedelta(days=1), reply


def check_largest_requests():
    assert ask("the most combinations", item="item-1")["type"] == "question"
    assert len(ask("a typo", item="houshold thing 77")["suggestions"]) == 3
    assumed = ask("the most combinations, with assumptions", item="item-4000")["assumed"]
    assert [assumption["detail"] for assumption in assumed] == TRUSTED[:10]
    alike = ask("a sound that many share", item="カミ")["suggestions"]
    assert [item["id"] for item in alike] == [f"item-{n}" for n in range(100)]
    assert ask("the longest language", item="?", language="e-" * 4000)["type"] == "unknown_item"
    # U+FDFA grows the most when it's normalized.
    for text in ["x" * 8000, "ア" * 2700, "\ufdfa" * 2700, "a" + "\u0323\u0301" * 2000, "9" * 8000]:
        assert ask("the longest name", item=text)["type"] == "unknown_item"
        assert ask("the longest block", item="item-1", block=text)["code"] == "unknown_block"
    for text in ["1-" * 4000, "chome " * 1300 + "1", "1" + "(" * 8000 + "chome", "1番" * 2000]:
        assert ask("the most parts in a block", item="item-1", block=text)["code"] == "unknown_block"
    assert ask("the most lone accents", item="´" * 4000)["type"] == "unknown_item"


def check_what_gets_no_reply():
    with new_display() as display:
        display.send(encode(id=1, item="item-1").ljust(MAX_REQUEST_SIZE + 1))
        display.send(b"[" * MAX_REQUEST_SIZE)
        display.send(b"")
        display.send(encode(id=2, item="item-1"))
        assert json.loads(display.recv(65536))["id"] == 2


def check_many_displays():
    displays = [new_display() for _ in range(50)]
    for n, display in enumerate(displays):
        display.send(encode(id=n, item=f"item-{n}", details={name: "yes" for name in DETAILS}))
    for n, display in enumerate(displays):
        with display:
            reply = json.loads(display.recv(65536))
        assert (reply["id"], reply["item"]["id"]) == (n, f"item-{n}"), reply
        assert reply["category"]["id"] == "metal", reply


def check_booking_and_fees():
    assert ask("the most combinations, for a fee", item="item-4001")["type"] == "question"
    reply = ask("the longest notice and the largest fee", item="item-4000")
    reopening = CLOSED_MONDAYS[-1] + timedelta(weeks=1)
    assert reply["collection"]["book_by"] == f"{reopening}T19:00:00+09:00", reply
    assert reply["collection"]["date"] == str(reopening + timedelta(weeks=29, days=1)), reply
    assert reply["collection"]["holidays"] == [], reply
    assert reply["fee"] == {"yen": 100_000, "stickers": [{"id": "5", "name": "?", "count": 20_000}]}
    assert [assumption["detail"] for assumption in reply["assumed"]] == TRUSTED[:11]


def check_days_home():
    def collection(label, home):
        return ask(label, item="item-4000", **{"from": str(home)}).get("collection")

    first = ask("no day home", item="item-4000")["collection"]
    assert collection("the first day of all", date.min) == first
    assert collection("a day among the closures", CLOSED_MONDAYS[500]) == first
    last = collection("the last day of all", date.max)
    assert (last["date"], last["holidays"]) == ("9999-12-31", []), last
    office_day = date.max - timedelta(weeks=29, days=date.max.weekday())
    assert last["book_by"] == f"{office_day}T19:00:00+09:00", last


def run_server(rules, checks):
    with open("rules.json", "w") as file:
        json.dump(rules, file)

    command = [os.environ["PROGRAM"], "--listen", f"127.0.0.1:{PORT}", "--rules", "rules.json"]
    with subprocess.Popen(command, stdout=subprocess.PIPE) as server:
        try:
            assert server.stdout.readline().startswith(b"listening on")
            for check in checks:
                check()
        finally:
            server.terminate()
    assert server.returncode == 0


run_server(
    large_rules(),
    [check_real_clock, check_largest_requests, check_what_gets_no_reply, check_many_displays],
)
run_server(largest_booking_and_fees(), [check_booking_and_fees, check_days_home])
