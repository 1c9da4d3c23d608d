#!/usr/bin/env python3
"""Prints batches and statements on A4 from the built server, which a scene can't, and reads the sheets back."""
import itertools
import os
import random
import re

import paper
from built_server import call, headers, running, seated

LAPTOP, PHONE = (1280, 800), (390, 800)
WIDE_MARGINS = {f"margin{side}": 0.5 for side in ("Top", "Right", "Bottom", "Left")}
LAYOUTS = [{}, WIDE_MARGINS, WIDE_MARGINS | {"landscape": True}]
PERIOD, UNITS = "first=2020-01-01&last=2020-12-31", ["grams", "kilograms"]
LONG_NAMES = [
    "WOMEN COCOA GROWERS OF WASSA",
    "KUAPA KOKOO FARMERS UNION",
    "Cooperativa Agraria Cacaotera Acopagro",
    "Cooperativa Agraria Cacaotera Oro Verde",
    "Finca Luz",
]
serial = itertools.count(1)


def in_grams(grams):
    return f"{grams:,}g".replace(",", "’")


def farm(name, region, country="peru"):
    details = {"name": name, "region": region, "country": country}
    return details | {"id": call("farms/add", details=details)}


def lot(grower, grams, label=None):
    label = label or f"{next(serial)}-{grower['name']}"[:30]
    details = {"farm_id": grower["id"], "label": label, "received_on": "2020-01-01"}
    return {"source": {"lot": call("lots/add", details=details | {"grams": grams})}, "grams": grams}


def part(number, grams):
    return {"source": {"blend": number}, "grams": grams}


def blend(recipe):
    details = {"name": "W" * 60, "product": "beans"}
    return call("blends/add", blend={"details": details, "made_on": "2020-01-02", "recipe": recipe})


def deliver(number, buyer, grams):
    delivery = {"blend": number, "buyer_id": buyer, "delivered_on": "2020-01-03", "grams": grams}
    call("deliveries/add", delivery=delivery)


def approve(grower, buyer):
    with seated("farm", grower["id"]):
        offered = next(it for it in call("consent/offered") if it["id"] == buyer)
        call("consent/approve", buyer_id=buyer, seen=offered["details"])


def rows_of(number, trace):
    """Each farm and blend in a batch's tree, as an outline prints it and as a card does."""
    farms, weights = {it["id"]: it for it in trace["farms"]}, {}
    for strand in trace["strands"]:
        path = (number, *strand["route"], strand["origin"]["lot"]["farm_id"])
        for length in range(1, len(path) + 1):
            weights[path[:length]] = weights.get(path[:length], 0) + strand["grams"]

    for (*_, node), grams in weights.items():
        if node in farms:
            name, place = farms[node]["name"], farms[node]["region"] + ",Peru"
            forms = f"{name},{place}{in_grams(grams)}", f"{name}{in_grams(grams)}{place}"
        else:
            forms = (f"BeanblendB-{node:04}{dot}{in_grams(grams)}" for dot in ("", "·"))
        yield ["".join(form.split()) for form in forms]


def share_session(tab):
    name, value = headers["cookie"].split("=", 1)
    tab.send("Network.setCookie", name=name, value=value, url=os.environ["URL"])


def open_batch(tab, number, window):
    tab.open(f"{os.environ['URL']}/blends/{number}", *window, ready=".diagram svg, [role=treeitem]")


def open_statement(tab, buyer, unit):
    tab.open(f"{os.environ['URL']}/buyers/{buyer}/statement?{PERIOD}&unit={unit}", *LAPTOP, ready="td")


def printed(tab, **options):
    """Returns each sheet's text. Each weight on the screen has to be there, and never on two lines."""
    shown = re.findall(r"\(?\d[\d’]*\sk?g\)?", tab.run("document.querySelector('main').innerText"))
    sheets, smallest = tab.print_a4(**options)
    where, lines = tab.run("location.href"), sum(sheets, [])
    assert shown and 7 <= smallest < 12, (where, smallest)

    by_line, run_on = "\n".join(lines), "".join(lines)
    weights = {"".join(weight.split()) for weight in shown}
    parted = sorted(it for it in weights if not 0 < by_line.count(it) == run_on.count(it))
    assert not parted, (where, parted)
    return ["".join(sheet) for sheet in sheets]


def check_printout(tab, number, **options):
    """Returns whether the open batch is printed as a diagram."""
    sheets = printed(tab, **options)
    assert all(sheets) and not any("DiagramOutline" in sheet for sheet in sheets), number

    # A row or a card that a sheet's edge has split is whole on neither sheet.
    trace = call("releases/preview", number=number, buyer_id=None)
    for grower in trace["farms"]:
        in_table = "".join(f"{grower['name']}({grower['region']})Peru".split())
        assert any(in_table in sheet for sheet in sheets), (number, in_table)

    rows, cards = zip(*rows_of(number, trace))
    is_diagram = any(cards[0] in sheet for sheet in sheets)
    expected = cards if is_diagram else rows
    for text in set(expected):
        assert sum(sheet.count(text) for sheet in sheets) == expected.count(text), (number, text)
    assert not is_diagram or any(all(card in sheet for card in cards) for sheet in sheets), number
    return is_diagram


def check_ordinary_batches(tab):
    many = blend([lot(farm(f"Farm {n}", "Piura"), 50_000) for n in range(1, 34)])
    open_batch(tab, many, LAPTOP)
    assert not check_printout(tab, many)

    few = blend([lot(farm(f"Farm {n}", "Cusco"), 50_000) for n in range(1, 4)])
    open_batch(tab, few, LAPTOP)
    assert check_printout(tab, few)
    tab.run("document.querySelector('[aria-label=\"Zoom in\"]').click(); scrollTo(0, 200)")
    tab.settle()
    where = "JSON.stringify(document.querySelector('.diagram .batch').getBoundingClientRect())"
    before = tab.run(where)
    assert check_printout(tab, few) and tab.run(where) == before

    luz = farm("Finca Luz", "Piura")
    reworked = blend([lot(luz, 500_000)])
    for _ in range(14):
        reworked = blend([lot(luz, 350_000), part(reworked, 150_000)])
    open_batch(tab, reworked, LAPTOP)
    assert not check_printout(tab, reworked)


def drawn_batch(draw, stages, farms):
    """Its farms go in at any stage, and have names of up to the 60 characters that are allowed."""
    recipes = [[] for _ in range(stages)]
    for at in range(farms):
        letters = draw.choice(["Cacaotera ", "W", "WM "])
        name, region = ("".join(draw.choices(letters, k=draw.choice([5, 5, 55]))) for _ in range(2))
        grower = farm(f"#{next(serial):03} {name}", f"R{region}")
        recipes[draw.randrange(stages) if at else 0].append(lot(grower, 7 ** draw.randrange(9)))

    before = []
    for recipe in recipes:
        number = blend(before + recipe)
        before = [part(number, sum(it["grams"] for it in before + recipe))]
    return number


def check_drawn_batches(tab):
    """Whatever the batch, the window and the way up, with Chromium's margins or half an inch."""
    draw, diagrams = random.Random(1), 0
    buyer = call("buyers/add", details={"name": "W" * 60, "town": "W" * 60})
    for stages, farms in itertools.product([1, 2, 3, 4, 25], [1, 4, 8, 60]):
        number = drawn_batch(draw, stages, farms)
        deliver(number, buyer, 1)
        open_batch(tab, number, draw.choice([LAPTOP, PHONE, (700, 400), (2560, 1440)]))
        diagrams += check_printout(tab, number, **draw.choice(LAYOUTS))
    assert diagrams >= 3, diagrams


def check_limit(tab):
    """README.md gives these as the most stages and farms that are printed as a diagram."""
    growers = [farm(f"Farm {n}", "Junin") for n in range(15)]
    for stages, farms, is_diagram in [(3, 14, True), (3, 15, False), (4, 1, False)]:
        number = blend([lot(grower, 10) for grower in growers[:farms]])
        for _ in range(1, stages):
            number = blend([part(number, 10 * farms)])
        open_batch(tab, number, LAPTOP)
        assert check_printout(tab, number) == is_diagram, (stages, farms)


def check_lots_beside_long_names(tab):
    aare = call("buyers/add", details={"name": "Aare", "town": "Bern"})
    growers = [farm(name, "San Martín") for name in LONG_NAMES]
    number = blend([lot(grower, 12_500_000, f"L-{60 + at}") for at, grower in enumerate(growers)])
    deliver(number, aare, 62_500_000)
    for grower in growers:
        approve(grower, aare)

    with seated("buyer", aare):
        share_session(tab)
        for path, weight in [
            (f"/batches/{number}", "(12’500’000g)"),
            (f"/statement?{PERIOD}", "(12’500’000g)"),
            (f"/statement?{PERIOD}&unit=kilograms", "(12’500kg)"),
        ]:
            tab.open(os.environ["URL"] + path, *LAPTOP, ready="td")
            sheets, smallest = tab.print_a4()
            lines = sum(sheets, [])
            assert sum(line.count(weight) for line in lines) == 5, (path, lines)
            assert all(f"L-{n}{weight}" in "".join(lines) for n in range(60, 65)), path
            assert smallest >= 7, (path, smallest)
    share_session(tab)


def check_labels_from_right_to_left(tab):
    """Arabic, Hebrew or a mark that turns the text round mustn't reorder the weight beside it."""
    grower, labels = farm("Rio Verde", "Piura"), ["مزرعة", "مزرعة 7", "חווה", "RIO\u202e-1"]
    number = blend([lot(grower, 12_345_678 + at, label) for at, label in enumerate(labels)])
    open_batch(tab, number, LAPTOP)
    printed(tab)


def check_largest_totals(tab):
    """The heaviest batch, and a statement of a hundred such."""
    buyer, grower = call("buyers/add", details={"name": "Zeller", "town": "Bern"}), farm("El Sol", "Piura")
    for _ in range(100):
        number = blend([lot(grower, 10**9)])
        deliver(number, buyer, 10**9)

    open_batch(tab, number, LAPTOP)
    printed(tab, **WIDE_MARGINS)
    for unit in UNITS:
        open_statement(tab, buyer, unit)
        printed(tab, **WIDE_MARGINS)


def check_drawn_statements(tab):
    """Whatever the names, labels and weights, and beside the widest country."""
    draw = random.Random(2)
    for digits, country in [(3, "peru"), (7, "papua_new_guinea"), (9, "sao_tome_and_principe")]:
        buyer = call("buyers/add", details={"name": f"Buyer {digits}", "town": "Bern"})
        labels = []
        for letters in ["Cacaotera ", "W", "WM "]:
            name, region = ("".join(draw.choices(letters, k=draw.choice([5, 55]))) for _ in range(2))
            grower = farm(f"#{next(serial):03} {name}", f"R{region}", country)
            approve(grower, buyer)
            for length in [0, 6, 12, 26]:
                labels.append(f"{next(serial):03}-{''.join(draw.choices(letters, k=length))}")
                grams = 10**digits - draw.choice([0, draw.randrange(10**digits)])
                number = blend([lot(grower, grams, labels[-1])])
                deliver(number, buyer, grams)

        for unit in UNITS:
            open_statement(tab, buyer, unit)
            text = "".join(printed(tab, **draw.choice(LAYOUTS[:2])))
            assert all("".join(label.split()) + "(" in text for label in labels), (digits, unit)

        open_batch(tab, number, LAPTOP)
        printed(tab, **WIDE_MARGINS)


if not paper.CHROMIUM:
    with open(os.environ["SKIP_FILE"], "w") as reason:
        reason.write("Chromium isn't installed.")
    exit()

with running(), paper.browser_tab() as tab:
    share_session(tab)
    check_lots_beside_long_names(tab)
    check_labels_from_right_to_left(tab)
    check_largest_totals(tab)
    check_drawn_statements(tab)
    check_drawn_batches(tab)
    check_ordinary_batches(tab)
    check_limit(tab)
