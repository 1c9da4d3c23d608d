"""Keeps the records on the built server. All of them are dated in January 2020."""
from built_server import call, seated


def add_buyer(name, town="Bern"):
    return call("buyers/add", details={"name": name, "town": town})


def add_farm(name, region, country="peru"):
    return call("farms/add", details={"name": name, "region": region, "country": country})


def approve(farm_id, buyer_id):
    with seated("farm", farm_id):
        offered = next(it for it in call("consent/offered") if it["id"] == buyer_id)
        call("consent/approve", buyer_id=buyer_id, seen=offered["details"])


def add_lot(farm_id, label, grams):
    details = {"farm_id": farm_id, "label": label, "grams": grams, "received_on": "2020-01-01"}
    return call("lots/add", details=details)


def of_lot(lot_id, grams):
    return {"source": {"lot": lot_id}, "grams": grams}


def of_blend(number, grams):
    return {"source": {"blend": number}, "grams": grams}


def add_blend(recipe):
    """It's a bean blend, with the widest name that's allowed."""
    details = {"name": "W" * 60, "product": "beans"}
    return call("blends/add", blend={"details": details, "made_on": "2020-01-02", "recipe": recipe})


def deliver(number, buyer_id, grams):
    delivery = {"blend": number, "buyer_id": buyer_id, "delivered_on": "2020-01-03", "grams": grams}
    return call("deliveries/add", delivery=delivery)
