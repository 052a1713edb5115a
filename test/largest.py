"""Posts 200 requests, 500 purchases, 200 payments and most of a day's changes to the last day, and
checks the sheet before and after a restart."""
import sys
import tempfile
import urllib.error
from decimal import Decimal

from built_server import join, plan, server, start_stay


def fill(owner, sitter):
    stay = start_stay(owner, sitter)
    for number in range(200):
        ask = {"category": "vet", "amount": 10, "purpose": "p" * 120, "note": "n" * 1000}
        sitter("requests/post", stay_id=stay, ask=ask)
        owner("requests/approve", stay_id=stay, id=number, amount=5, note="n" * 1000)
    for number in range(500):
        sitter("purchases/record", stay_id=stay, entry=entry(number))
    correct_everything(sitter, stay)
    for number in range(100):
        owner("payments/record", stay_id=stay, transfer=transfer("owner"))
        sitter("payments/take_step", stay_id=stay, id=number * 2, step="confirm")
        sitter("payments/record", stay_id=stay, transfer=transfer("sitter"))
    move_last_day(owner, stay)
    return stay


def correct_everything(sitter, stay):
    """Makes the longest entries that a history can have, and leaves the verdicts as they were."""
    bought_at = sitter("sheet/get", stay_id=stay)["lines"][0]["purchase"]["cost"]["bought_at"]
    was = {**entry(0), "when": {"earlier": bought_at}}
    other = {**entry(499), "purpose": "q" * 120, "amount": 8, "when": {"earlier": "2020-01-01T00:00:00Z"}}
    for before, after in [(was, other), (other, was)] * 25:
        sitter("purchases/correct", stay_id=stay, id=1, typed={"was": before, "now": after})
    entries = sitter("history/list", stay_id=stay, purchase_id=1, before=None)["entries"]
    assert [len(it["deed"]["event"]["corrected"][1]["requests"]) for it in entries] == [10] * 50


def move_last_day(owner, stay):
    """These come after the purchases, so judging each of those has to look past them all."""
    was = plan()["details"]
    for number in range(2000):
        now = {**was, "last_day": f"{2028 + number}-01-01"}
        was = owner("stays/describe", id=stay, typed={"was": was, "now": now})


def transfer(payer):
    return {"payer": payer, "amount": 1_000_000, "note": "\N{BANKNOTE WITH DOLLAR SIGN}" * 1000}


def entry(number):
    ids = [(number * 10 + i) % 200 for i in range(10)]
    cost = {"purpose": "p" * 120, "category": "vet", "amount": 9, "when": "just_now", "request_ids": ids}
    return {**cost, "paid_by": "owner" if number < 100 else "sitter"}


def settle(owner, sitter, stay):
    """Goes through the sheet's longest round, all within one day's limit on entries."""
    for number in range(1, 200):
        sitter("requests/withdraw", stay_id=stay, id=number)
    sitter("review/hand_in", stay_id=stay)
    sheet = owner("sheet/get", stay_id=stay)
    parts = {line["purchase"]["id"]: line["split"]["unapproved"] for line in sheet["lines"]}
    ids = [id for id, unapproved in parts.items() if unapproved > 0]
    owner("review/return_parts", stay_id=stay, seen=sheet["stage"], purchase_ids=ids, note="")
    for id in ids:
        sitter("review/offer_to_pay", stay_id=stay, id=id, amount=float(parts[id]))
    assert owner("sheet/get", stay_id=stay)["settlement"]["owner_share"] == 2000
    sitter("review/hand_in", stay_id=stay)
    owner("review/accept", stay_id=stay, seen=owner("sheet/get", stay_id=stay)["stage"])
    for number in range(100):
        owner("payments/take_step", stay_id=stay, id=number * 2 + 1, step="confirm")
    assert len(sitter("payments/list", stay_id=stay)) == 200
    assert sitter("stays/mine")[0]["balance"]["debt"] == {"owner_owes": 2000 - 900}


def check(owner, stay):
    sheet = owner("sheet/get", stay_id=stay)
    assert sheet["balance"]["debt"] == {"sitter_owes": 100_000_000 + 900 - 4500}, sheet["balance"]
    totals = sheet["totals"]
    expected = {"within_limit": 1000, "approved": 1000, "after_silence": 0, "unapproved": 2500}
    assert {group: Decimal(amount) for group, amount in totals.items()} == expected, totals


with tempfile.TemporaryDirectory() as folder:
    with server(folder):
        olive, sam = join("olive", folder), join("sam", folder)
        stay = fill(olive, sam)
        try:
            sam("purchases/record", stay_id=stay, entry=entry(0))
            sys.exit("the 501st purchase was saved")
        except urllib.error.HTTPError as refusal:
            assert b"up to 500 purchases" in refusal.read()
        olive("requests/refuse", stay_id=stay, id=0, note="")
        check(olive, stay)
    with server(folder):
        check(olive, stay)
        settle(olive, sam, stay)
