"""Posts 200 requests and 500 purchases, and checks the sheet before and after a restart."""
import sys
import tempfile
import urllib.error
from decimal import Decimal

from built_server import join, server, start_stay


def fill(owner, sitter):
    stay = start_stay(owner, sitter)
    for number in range(200):
        ask = {"category": "vet", "amount": 10, "purpose": "p" * 120, "note": "n" * 1000}
        sitter("requests/post", stay_id=stay, ask=ask)
        owner("requests/approve", stay_id=stay, id=number, amount=5, note="n" * 1000)
    for number in range(500):
        sitter("purchases/record", stay_id=stay, entry=entry(number))
    return stay


def entry(number):
    ids = [(number * 10 + i) % 200 for i in range(10)]
    return {"purpose": "p" * 120, "category": "vet", "amount": 9, "when": "just_now", "request_ids": ids}


def settle(owner, sitter, stay):
    """Goes through the sheet's longest round, all within one day's limit on entries."""
    for number in range(1, 200):
        sitter("requests/withdraw", stay_id=stay, id=number)
    sitter("review/hand_in", stay_id=stay)
    sheet = owner("sheet/get", stay_id=stay)
    parts = {line["purchase"]["id"]: line["split"]["unapproved"] for line in sheet["lines"]}
    ids = [id for id, unapproved in parts.items() if unapproved > 0]
    owner("review/return_parts", stay_id=stay, seen=sheet["stage"], purchase_ids=ids, note="")
    for id in ids:
        sitter("review/offer_to_pay", stay_id=stay, id=id, amount=float(parts[id]))
    assert owner("sheet/get", stay_id=stay)["settlement"]["owner_share"] == 2000


def check(owner, stay):
    totals = owner("sheet/get", stay_id=stay)["totals"]
    expected = {"within_limit": 1000, "approved": 1000, "after_silence": 0, "unapproved": 2500}
    assert {group: Decimal(amount) for group, amount in totals.items()} == expected, totals


with tempfile.TemporaryDirectory() as folder:
    with server(folder):
        olive, sam = join("olive", folder), join("sam", folder)
        stay = fill(olive, sam)
        try:
            sam("purchases/record", stay_id=stay, entry=entry(0))
            sys.exit("the 501st purchase was saved")
        except urllib.error.HTTPError as refusal:
            assert b"up to 500 purchases" in refusal.read()
        olive("requests/refuse", stay_id=stay, id=0, note="")
        check(olive, stay)
    with server(folder):
        check(olive, stay)
        settle(olive, sam, stay)
