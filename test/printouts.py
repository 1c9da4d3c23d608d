#!/usr/bin/env python3
"""Prints batches on A4 from the built server, which a scene can't, and reads the sheets back."""
import itertools
import os

import paper
from built_server import call, headers, running

LAPTOP, PHONE = (1280, 800), (390, 800)
serial = itertools.count(1)


def in_grams(grams):
    return f"{grams:,}g".replace(",", "’")


def farm(name, region):
    details = {"name": name, "region": region, "country": "peru"}
    return details | {"id": call("farms/add", details=details)}


def lot(grower, grams):
    details = {"farm_id": grower["id"], "label": f"L-{next(serial)}", "received_on": "2020-01-01"}
    return {"source": {"lot": call("lots/add", details=details | {"grams": grams})}, "grams": grams}


def part(number, grams):
    return {"source": {"blend": number}, "grams": grams}


def blend(recipe):
    details = {"name": "House", "product": "beans"}
    return call("blends/add", blend={"details": details, "made_on": "2020-01-02", "recipe": recipe})


def rows_of(number):
    """Each farm and blend in a batch's tree, as an outline prints it and as a card does."""
    trace = call("releases/preview", number=number, buyer_id=None)
    farms, weights = {it["id"]: it for it in trace["farms"]}, {}
    for strand in trace["strands"]:
        path = (number, *strand["route"], strand["origin"]["lot"]["farm_id"])
        for length in range(1, len(path) + 1):
            weights[path[:length]] = weights.get(path[:length], 0) + strand["grams"]

    for (*_, node), grams in weights.items():
        if node in farms:
            name, place = farms[node]["name"], farms[node]["region"] + ",Peru"
            forms = f"{name},{place}{in_grams(grams)}", f"{name}{in_grams(grams)}{place}"
        else:
            forms = (f"BeanblendB-{node:04}{dot}{in_grams(grams)}" for dot in ("", "·"))
        yield ["".join(form.split()) for form in forms]


def open_batch(tab, number, window):
    tab.open(f"{os.environ['URL']}/blends/{number}", *window, ready=".diagram svg, [role=treeitem]")


def check_printout(tab, number, **options):
    """Returns whether the open batch is printed as a diagram."""
    sheets, smallest = tab.print_a4(**options)
    assert 7 <= smallest < 12, (number, smallest)
    assert all(sheets) and not any("DiagramOutline" in sheet for sheet in sheets), number

    # A row or a card that a sheet's edge has split is whole on neither sheet.
    rows, cards = zip(*rows_of(number))
    is_diagram = any(cards[0] in sheet for sheet in sheets)
    expected = cards if is_diagram else rows
    for text in set(expected):
        assert sum(sheet.count(text) for sheet in sheets) == expected.count(text), (number, text)
    assert not is_diagram or any(all(card in sheet for card in cards) for sheet in sheets), number
    return is_diagram


def check_ordinary_batches(tab):
    many = blend([lot(farm(f"Farm {n}", "Piura"), 50_000) for n in range(1, 34)])
    open_batch(tab, many, LAPTOP)
    assert not check_printout(tab, many)

    few = blend([lot(farm(f"Farm {n}", "Cusco"), 50_000) for n in range(1, 4)])
    open_batch(tab, few, LAPTOP)
    assert check_printout(tab, few)
    tab.run("document.querySelector('[aria-label=\"Zoom in\"]').click(); scrollTo(0, 200)")
    tab.settle()
    where = "JSON.stringify(document.querySelector('.diagram .batch').getBoundingClientRect())"
    before = tab.run(where)
    assert check_printout(tab, few) and tab.run(where) == before

    luz = farm("Finca Luz", "Piura")
    reworked = blend([lot(luz, 500_000)])
    for _ in range(14):
        reworked = blend([lot(luz, 350_000), part(reworked, 150_000)])
    open_batch(tab, reworked, LAPTOP)
    assert not check_printout(tab, reworked)


if not paper.CHROMIUM:
    with open(os.environ["SKIP_FILE"], "w") as reason:
        reason.write("Chromium isn't installed.")
    exit()

with running(), paper.browser_tab() as tab:
    name, value = headers["cookie"].split("=", 1)
    tab.send("Network.setCookie", name=name, value=value, url=os.environ["URL"])
    check_ordinary_batches(tab)
