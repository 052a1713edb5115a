"""Has strangers fill the server's memory, and checks that an owner can still refuse a request,
and that the sitter is mailed."""
import sys
import tempfile
import urllib.error
from pathlib import Path

from built_server import eventually, join, plan, server, start_stay


def fill_memory(strangers):
    for stranger in strangers:
        try:
            for _ in range(10_000):
                stranger("stays/create", plan=plan("\N{HOUSE BUILDING}" * 2000))
        except urllib.error.HTTPError as refusal:
            if refusal.code == 507:
                return
    sys.exit("the memory never filled")


with tempfile.TemporaryDirectory() as folder, server(folder, STET_MEMORY="128M"):
    olive, sam = join("olive", folder), join("sam", folder)
    stay = start_stay(olive, sam)
    sam("requests/post", stay_id=stay, ask={"category": "vet", "amount": 900, "purpose": "Scan"})
    fill_memory([join(f"mal{number}", folder) for number in range(8)])
    olive("requests/refuse", stay_id=stay, id=0, note="Not now.")
    assert olive("requests/list", stay_id=stay)[0]["standing"] == "refused"
    eventually(lambda: "olive refused" in Path(f"{folder}/log").read_text())
