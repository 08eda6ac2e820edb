"""The times, plants and proposals that the scripts in this folder send."""
import datetime

WELLS = [f"W{n}" for n in range(500)]

# The units of `whole_site`.
COUNTS = {"compressor": 10, "dryer": 10, "well": 480}
UNITS = [{"name": f"{kind} {n}", "kind": kind} for kind, count in COUNTS.items() for n in range(count)]


def written(moment):
    return moment.strftime("%Y-%m-%dT%H:%M:%S.000Z")


def hour(n):
    return written(datetime.datetime(2030, 1, 1) + datetime.timedelta(hours=n))


def day(n):
    return written(datetime.datetime(2027, 1, 1, 5) + datetime.timedelta(days=n))


def wells(names=WELLS, rate=1000, depth=0, group="series"):
    """A plant of wells in parallel, each inside `depth` groups of its own."""
    def nested(network):
        for _ in range(depth):
            network = {group: [network]}
        return network

    network = {"parallel": [nested({"unit": {"name": name, "rate": rate}}) for name in names]}
    units = [{"name": name, "kind": "well"} for name in names]
    return {"units": units, "injection": network, "withdrawal": network}


def whole_site(well_rate=100_000):
    """A plant of 500 units, whose wells inject through compressors and withdraw through dryers."""
    def group(kind, rate):
        return {"parallel": [{"unit": {"name": u["name"], "rate": rate}} for u in UNITS if u["kind"] == kind]}

    return {
        "units": UNITS,
        "injection": {"series": [group("compressor", 4_800_000), group("well", well_rate)]},
        "withdrawal": {"series": [group("well", well_rate), group("dryer", 4_790_000)]},
    }


def readme_plant():
    def unit(name, rate):
        return {"unit": {"name": name, "rate": rate}}

    kinds = {"K1": "compressor", "K2": "compressor", "W1": "well", "D1": "dryer"}
    return {
        "units": [{"name": name, "kind": kind} for name, kind in kinds.items()],
        "injection": {"series": [{"parallel": [unit("K1", 600_000), unit("K2", 600_000)]}, unit("W1", 1_000_000)]},
        "withdrawal": {"series": [unit("W1", 1_400_000), unit("D1", 900_000)]},
    }


def era(start, plant):
    return {"from": start, "plant": plant}


def plant_item(start, plant):
    return {"action": "set_plant", **era(start, plant)}


def outage(unit, start, end, percent=None):
    return {"unit": unit, "from": start, "to": end} | ({} if percent is None else {"available_percent": percent})


def announcement(unit, start, end, percent=None, wording="Overhaul"):
    return {"action": "announce", "outage": outage(unit, start, end, percent), "wording": wording}


def period(start, end, rate):
    return {"from": start, "to": end, "injection": rate, "withdrawal": rate}
