#!/usr/bin/env python3
"""Runs the built server with years of records, and traces and delivers the largest blend."""
import json

from built_server import call, running, slowest
from records import add_blend, add_buyer, add_farm, add_lot, deliver, of_blend, of_lot


def check_deliveries(largest, buyer, lot):
    """Sells all that's left of the largest blend in 100 parts, and the 500 small ones in 2,000."""
    for _ in range(100):
        last = deliver(largest, buyer, 9_999_990)
    for blend in range(1, 501):
        for _ in range(4):
            deliver(blend, buyer, 1000)

    period = {"buyer_id": buyer, "first": "2020-01-01", "last": "2020-12-31"}
    statement = call("statements/preview", **period)
    assert [note["number"] for note in statement["deliveries"]] == list(range(2100, 0, -1))
    assert [strand["grams"] for strand in statement["strands"]] == [1_001_999_000]
    assert len(call("deliveries/list", blend=None)) == 2100
    assert len(call("releases/preview", number=largest, buyer_id=buyer)["deliveries"]) == 100

    found = call("whereabouts/find", id=lot)
    elsewhere = sum(part["grams"] for part in found["in_blends"] + found["in_deliveries"])
    assert found["lot"]["left"] + elsewhere == 640_000 and len(found["in_deliveries"]) == 104

    call("deliveries/cancel", number=last)
    assert call("blends/one", number=largest)["blend"]["left"] == 9_999_990
    assert call("statements/preview", **period)["grams"] == 1_001_999_000 - 9_999_990


def check():
    farms = [add_farm(f"Farm {n}", "Piura") for n in range(200)]
    lots = [add_lot(farms[n % 200], f"L-{n}", 640_000) for n in range(2000)]
    for n in range(0, 2000, 4):
        add_blend([of_lot(lot, 1000) for lot in lots[n : n + 4]])

    bases = [add_blend([of_lot(lot, 600_001) for lot in lots[n : n + 100]]) for n in range(0, 2000, 100)]
    largest = add_blend([of_blend(base, 50_000_000) for base in bases])
    buyer = add_buyer("Aare")
    for buyer_id, count in [(None, 2000), (buyer, 20)]:
        strands = call("releases/preview", number=largest, buyer_id=buyer_id)["strands"]
        assert len(strands) == count
        assert sum(strand["grams"] for strand in strands) == 1_000_000_000

    # Each of its 2,000 equal portions is due half a gram, so the lots recorded first get them all.
    sample = add_blend([of_blend(largest, 1000)])
    strands = call("releases/preview", number=sample, buyer_id=None)["strands"]
    shown = {strand["origin"]["lot"]["label"]: strand["grams"] for strand in strands}
    assert shown == {f"L-{n}": 1 for n in range(1000)}

    # A move changes whose that lot is, and nothing else in the largest blend.
    before = call("releases/preview", number=largest, buyer_id=None)["strands"]
    was = call("lots/list")[-1]["details"]
    call("lots/update", id=lots[0], change={"was": was, "now": was | {"farm_id": farms[1]}})
    for strand in before:
        if strand["origin"]["lot"]["label"] == "L-0":
            strand["origin"]["lot"]["farm_id"] = farms[1]
    after = call("releases/preview", number=largest, buyer_id=None)["strands"]
    assert sorted(map(json.dumps, after)) == sorted(map(json.dumps, before))

    for export, count in [("farms/list", 200), ("lots/list", 2000), ("blends/list", 522)]:
        assert len(call(export)) == count

    check_deliveries(largest, buyer, lots[0])


with running():
    check()

for export, seconds in slowest.items():
    print(f"{export}: at most {seconds * 1000:.0f} ms")
