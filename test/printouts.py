#!/usr/bin/env python3
"""Prints batches and statements on A4 from the built server, which a scene can't, and reads the sheets back."""
import itertools
import os
import random
import re

import paper
from built_server import call, headers, running, seated
from records import add_blend, add_buyer, add_farm, add_lot, approve, deliver, of_blend, of_lot

LAPTOP, PHONE = (1280, 800), (390, 800)
WIDE_MARGINS = {f"margin{side}": 0.5 for side in ("Top", "Right", "Bottom", "Left")}
LAYOUTS = [{}, WIDE_MARGINS, WIDE_MARGINS | {"landscape": True}]
PERIOD, UNITS = "first=2020-01-01&last=2020-12-31", ["grams", "kilograms"]
LONG_NAMES = [
    "WOMEN COCOA GROWERS OF WASSA",
    "KUAPA KOKOO FARMERS UNION",
    "Cooperativa Agraria Cacaotera Acopagro",
    "Cooperativa Agraria Cacaotera Oro Verde",
    "Finca Luz",
]
serial = itertools.count(1)


def in_grams(grams):
    return f"{grams:,}g".replace(",", "’")


def new_lot(farm_id, grams, label=None):
    """The whole of a new lot, as an ingredient."""
    return of_lot(add_lot(farm_id, label or f"{next(serial)}-Cacaotera", grams), grams)


def rows_of(number, trace):
    """Each farm and blend in a batch's tree, as an outline prints it and as a card does."""
    farms, weights = {it["id"]: it for it in trace["farms"]}, {}
    for strand in trace["strands"]:
        path = (number, *strand["route"], strand["origin"]["lot"]["farm_id"])
        for length in range(1, len(path) + 1):
            weights[path[:length]] = weights.get(path[:length], 0) + strand["grams"]

    for (*_, node), grams in weights.items():
        if node in farms:
            name, place = farms[node]["name"], farms[node]["region"] + ",Peru"
            forms = f"{name},{place}{in_grams(grams)}", f"{name}{in_grams(grams)}{place}"
        else:
            forms = (f"BeanblendB-{node:04}{dot}{in_grams(grams)}" for dot in ("", "·"))
        yield ["".join(form.split()) for form in forms]


def share_session(tab):
    name, value = headers["cookie"].split("=", 1)
    tab.send("Network.setCookie", name=name, value=value, url=os.environ["URL"])


def open_batch(tab, number, window):
    tab.open(f"{os.environ['URL']}/blends/{number}", *window, ready=".diagram svg, [role=treeitem]")


def open_statement(tab, buyer, unit):
    tab.open(f"{os.environ['URL']}/buyers/{buyer}/statement?{PERIOD}&unit={unit}", *LAPTOP, ready="td")


def print_legibly(tab, **options):
    """Prints any screen, and returns each sheet's lines. Checks what goes for every printout: its
    text is large enough, and it has each weight that's on the screen, never on two lines."""
    shown = re.findall(r"\(?\d[\d’]*\sk?g\)?", tab.run("document.querySelector('main').innerText"))
    sheets, smallest = tab.print_a4(**options)
    where, lines = tab.run("location.href"), sum(sheets, [])
    assert shown and 7 <= smallest < 12, (where, smallest)

    by_line, run_on = "\n".join(lines), "".join(lines)
    weights = {"".join(weight.split()) for weight in shown}
    parted = sorted(it for it in weights if not 0 < by_line.count(it) == run_on.count(it))
    assert not parted, (where, parted)
    return sheets


def text_of(sheets):
    return "".join(sum(sheets, []))


def print_whole_tree(tab, number, **options):
    """Prints the open batch legibly, and also checks that each of its farms and blends is whole on
    one sheet. Returns the form that they took, which is "diagram" or "outline"."""
    sheets = ["".join(lines) for lines in print_legibly(tab, **options)]
    assert all(sheets) and not any("DiagramOutline" in sheet for sheet in sheets), number

    # A row or a card that a sheet's edge has split is whole on neither sheet.
    trace = call("releases/preview", number=number, buyer_id=None)
    for grower in trace["farms"]:
        in_table = "".join(f"{grower['name']}({grower['region']})Peru".split())
        assert any(in_table in sheet for sheet in sheets), (number, in_table)

    rows, cards = zip(*rows_of(number, trace))
    is_diagram = any(cards[0] in sheet for sheet in sheets)
    expected = cards if is_diagram else rows
    for text in set(expected):
        assert sum(sheet.count(text) for sheet in sheets) == expected.count(text), (number, text)
    assert not is_diagram or any(all(card in sheet for card in cards) for sheet in sheets), number
    return "diagram" if is_diagram else "outline"


def check_ordinary_batches(tab):
    many = add_blend([new_lot(add_farm(f"Farm {n}", "Piura"), 50_000) for n in range(1, 34)])
    open_batch(tab, many, LAPTOP)
    assert print_whole_tree(tab, many) == "outline"

    few = add_blend([new_lot(add_farm(f"Farm {n}", "Cusco"), 50_000) for n in range(1, 4)])
    open_batch(tab, few, LAPTOP)
    assert print_whole_tree(tab, few) == "diagram"
    tab.run("document.querySelector('[aria-label=\"Zoom in\"]').click(); scrollTo(0, 200)")
    tab.settle()
    where = "JSON.stringify(document.querySelector('.diagram .batch').getBoundingClientRect())"
    before = tab.run(where)
    assert print_whole_tree(tab, few) == "diagram" and tab.run(where) == before

    luz = add_farm("Finca Luz", "Piura")
    reworked = add_blend([new_lot(luz, 500_000)])
    for _ in range(14):
        reworked = add_blend([new_lot(luz, 350_000), of_blend(reworked, 150_000)])
    open_batch(tab, reworked, LAPTOP)
    assert print_whole_tree(tab, reworked) == "outline"


def drawn_batch(draw, stages, farms):
    """Its farms go in at any stage, and have names of up to the 60 characters that are allowed."""
    recipes = [[] for _ in range(stages)]
    for at in range(farms):
        letters = draw.choice(["Cacaotera ", "W", "WM "])
        name, region = ("".join(draw.choices(letters, k=draw.choice([5, 5, 55]))) for _ in range(2))
        name = f"#{next(serial):03} {name}"
        grower, label = add_farm(name, f"R{region}"), f"{next(serial)}-{name}"[:30]
        recipes[draw.randrange(stages) if at else 0].append(new_lot(grower, 7 ** draw.randrange(9), label))

    before = []
    for recipe in recipes:
        number = add_blend(before + recipe)
        before = [of_blend(number, sum(it["grams"] for it in before + recipe))]
    return number


def check_drawn_batches(tab):
    """Whatever the batch, the window and the way up, with Chromium's margins or half an inch."""
    draw, diagrams = random.Random(1), 0
    buyer = add_buyer("W" * 60, "W" * 60)
    for stages, farms in itertools.product([1, 2, 3, 4, 25], [1, 4, 8, 60]):
        number = drawn_batch(draw, stages, farms)
        deliver(number, buyer, 1)
        open_batch(tab, number, draw.choice([LAPTOP, PHONE, (700, 400), (2560, 1440)]))
        diagrams += print_whole_tree(tab, number, **draw.choice(LAYOUTS)) == "diagram"
    assert diagrams >= 3, diagrams


def check_limit(tab):
    """README.md gives these as the most stages and farms that are printed as a diagram."""
    growers = [add_farm(f"Farm {n}", "Junin") for n in range(15)]
    for stages, farms, form in [(3, 14, "diagram"), (3, 15, "outline"), (4, 1, "outline")]:
        number = add_blend([new_lot(grower, 10) for grower in growers[:farms]])
        for _ in range(1, stages):
            number = add_blend([of_blend(number, 10 * farms)])
        open_batch(tab, number, LAPTOP)
        assert print_whole_tree(tab, number) == form, (stages, farms)


def check_lots_beside_long_names(tab):
    aare = add_buyer("Aare")
    growers = [add_farm(name, "San Martín") for name in LONG_NAMES]
    number = add_blend([new_lot(grower, 12_500_000, f"L-{60 + at}") for at, grower in enumerate(growers)])
    deliver(number, aare, 62_500_000)
    for grower in growers:
        approve(grower, aare)

    with seated("buyer", aare):
        share_session(tab)
        for path, weight in [
            (f"/batches/{number}", "(12’500’000g)"),
            (f"/statement?{PERIOD}", "(12’500’000g)"),
            (f"/statement?{PERIOD}&unit=kilograms", "(12’500kg)"),
        ]:
            tab.open(os.environ["URL"] + path, *LAPTOP, ready="td")
            sheets = print_legibly(tab)
            assert text_of(sheets).count(weight) == 5, (path, sheets)
            assert all(f"L-{n}{weight}" in text_of(sheets) for n in range(60, 65)), path
    share_session(tab)


def check_labels_from_right_to_left(tab):
    """Arabic, Hebrew or a mark that turns the text round mustn't reorder the weight beside it."""
    grower, labels = add_farm("Rio Verde", "Piura"), ["مزرعة", "مزرعة 7", "חווה", "RIO\u202e-1"]
    number = add_blend([new_lot(grower, 12_345_678 + at, label) for at, label in enumerate(labels)])
    open_batch(tab, number, LAPTOP)
    print_legibly(tab)


def check_largest_totals(tab):
    """The heaviest batch, and a statement of a hundred such."""
    buyer, grower = add_buyer("Zeller"), add_farm("El Sol", "Piura")
    for _ in range(100):
        number = add_blend([new_lot(grower, 10**9)])
        deliver(number, buyer, 10**9)

    open_batch(tab, number, LAPTOP)
    print_legibly(tab, **WIDE_MARGINS)
    for unit in UNITS:
        open_statement(tab, buyer, unit)
        print_legibly(tab, **WIDE_MARGINS)


def check_drawn_statements(tab):
    """Whatever the names, labels and weights, and beside the widest country."""
    draw = random.Random(2)
    for digits, country in [(3, "peru"), (7, "papua_new_guinea"), (9, "sao_tome_and_principe")]:
        buyer = add_buyer(f"Buyer {digits}")
        labels = []
        for letters in ["Cacaotera ", "W", "WM "]:
            name, region = ("".join(draw.choices(letters, k=draw.choice([5, 55]))) for _ in range(2))
            grower = add_farm(f"#{next(serial):03} {name}", f"R{region}", country)
            approve(grower, buyer)
            for length in [0, 6, 12, 26]:
                labels.append(f"{next(serial):03}-{''.join(draw.choices(letters, k=length))}")
                grams = 10**digits - draw.choice([0, draw.randrange(10**digits)])
                number = add_blend([new_lot(grower, grams, labels[-1])])
                deliver(number, buyer, grams)

        for unit in UNITS:
            open_statement(tab, buyer, unit)
            text = text_of(print_legibly(tab, **draw.choice(LAYOUTS[:2])))
            assert all("".join(label.split()) + "(" in text for label in labels), (digits, unit)

        open_batch(tab, number, LAPTOP)
        print_legibly(tab, **WIDE_MARGINS)


if not paper.CHROMIUM:
    with open(os.environ["SKIP_FILE"], "w") as reason:
        reason.write("Chromium isn't installed.")
    exit()

with running(), paper.browser_tab() as tab:
    share_session(tab)
    check_lots_beside_long_names(tab)
    check_labels_from_right_to_left(tab)
    check_largest_totals(tab)
    check_drawn_statements(tab)
    check_drawn_batches(tab)
    check_ordinary_batches(tab)
    check_limit(tab)
