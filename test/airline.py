"""Makes up an airline, and writes it as the planners' files."""
import csv
import math
import os
import random
from collections import namedtuple

HUB = "DEL"
DAY = 1440
MIN_WAITS = {("T1", "T1"): 45, ("T1", "T2"): 90, ("T2", "T1"): 80, ("T2", "T2"): 50}

Aircraft = namedtuple("Aircraft", "name turnaround legs next_day", defaults=[""])


def distance(a, b):
    """Whole kilometers along a great circle, by another formula than the program's."""
    lat_a, lon_a, lat_b, lon_b = map(math.radians, (*a, *b))
    cosine = math.sin(lat_a) * math.sin(lat_b) + math.cos(lat_a) * math.cos(lat_b) * math.cos(lon_a - lon_b)
    return round(6371 * math.acos(min(cosine, 1)))


def clock(minute):
    return f"{minute % DAY // 60:02}:{minute % 60:02}"


def busiest_span(limit, flights):
    """The most movements that any one span has, among those that a runway limit counts."""
    times = []
    if limit["movements"] != "departures":
        times += [f["arrives"] for f in flights if f["to"] == limit["airport"]]
    if limit["movements"] != "arrivals":
        times += [f["departs"] for f in flights if f["from"] == limit["airport"]]
    # Hours that run past midnight end after DAY, as 22:00 to 30:00 does.
    times = [t for t in times if any(limit["from"] <= t % DAY + day < limit["until"] for day in (0, DAY))]
    return max((sum((t - start) % DAY < limit["minutes"] for t in times) for start in times), default=0)


class Airline:
    """Times are minutes from the midnight before an aircraft's first flight, so they can pass 24:00."""

    LIMITS = [("both", 0, DAY, 60), ("arrivals", 0, DAY, 15), ("departures", 0, DAY, 15), ("both", 60, 300, 240)]

    def __init__(self, seed, city_count, aircraft_count):
        self.rng = random.Random(seed)
        self.cities = {HUB: (28.57, 77.10)}
        for n in range(1, city_count):
            self.cities[f"C{n:02}"] = (round(self.rng.uniform(9, 35), 2), round(self.rng.uniform(70, 92), 2))
        self.sizes = {city: 1 / (rank + 2) ** 0.8 for rank, city in enumerate(self.cities)}
        self.flights, self.aircraft = [], []
        for n in range(aircraft_count):
            self.add_aircraft(f"A{n}")
        self.demand = {
            (a, b): int(1500 * self.sizes[a] * self.sizes[b] * self.rng.uniform(0.5, 2))
            for a in self.cities for b in self.cities if a != b and HUB not in (a, b)
        }
        self.limits = []
        for airport in sorted({f["from"] for f in self.flights}):
            self.add_limits(airport)

    def pick_city(self, *excluded):
        others = [city for city in self.cities if city not in excluded]
        return self.rng.choices(others, [self.sizes[city] for city in others])[0]

    def add_aircraft(self, name):
        rng = self.rng
        base = here = self.pick_city()
        turnaround, legs = rng.choice([30, 35, 40]), []
        starts = now = rng.randrange(4 * 60, 10 * 60, 5)
        while not legs or here != base or now < starts + 13 * 60:
            to = self.pick_city(here) if here == base or now < starts + 11 * 60 else base
            block = 30 + distance(self.cities[here], self.cities[to]) // 70 * 5
            legs.append(self.add_flight(here, to, now, now + block))
            here, now = to, now + block + turnaround + rng.choice([0, 0, 5, 10, 20, 40])
        self.aircraft.append(Aircraft(name, turnaround, legs))

    def add_flight(self, origin, destination, departs, arrives):
        """Returns the flight's number."""
        rng, number = self.rng, f"F{len(self.flights)}"
        leeway = (0, 0) if rng.random() < 0.15 else (rng.choice([10, 15, 30]), rng.choice([10, 15, 30]))
        self.flights.append({
            "flight": number, "from": origin, "to": destination,
            "departs": departs, "arrives": arrives, "seats": rng.randrange(30, 90),
            "terminal": rng.choice(["T1", "T1", "T2"]), "earlier": leeway[0], "later": leeway[1],
        })
        return number

    def add_limits(self, airport):
        """Each limit is as tight as the supplied schedule allows."""
        for movements, start, end, minutes in self.LIMITS:
            limit = {"airport": airport, "movements": movements, "from": start, "until": end, "minutes": minutes}
            self.limits.append({**limit, "limit": busiest_span(limit, self.flights)})

    def write(self, folder):
        def save(name, header, rows):
            with open(f"{folder}/{name}.csv", "w", newline="") as file:
                csv.writer(file, lineterminator="\n").writerows([header, *rows])

        def with_clocks(record, *keys):
            return [clock(value) if key in keys else value for key, value in record.items()]

        os.makedirs(folder, exist_ok=True)
        save("flights", self.flights[0], [with_clocks(f, "departs", "arrives") for f in self.flights])
        save("runways", self.limits[0], [with_clocks(limit, "from", "until") for limit in self.limits])
        save("aircraft", ["aircraft", "turnaround", "flights", "next_day"],
             [a._replace(legs=" ".join(a.legs)) for a in self.aircraft])
        save("cities", ["city", "latitude", "longitude"], [(city, *at) for city, at in self.cities.items()])
        save("demand", ["from", "to", "passengers"], [(*pair, n) for pair, n in self.demand.items()])
        save("terminals", ["from", "to", "minutes"], [(*pair, n) for pair, n in MIN_WAITS.items()])


class DenseAirline(Airline):
    """About two thirds of its flights use the hub."""

    def pick_city(self, *excluded):
        return HUB if HUB not in excluded and self.rng.random() < 0.4 else super().pick_city(*excluded)


class SpokeAirline(Airline):
    """Every flight uses the hub, and most are fixed."""

    def __init__(self, seed, city_count, aircraft_count):
        super().__init__(seed, city_count, aircraft_count)
        rng = random.Random(1)
        for flight in self.flights:
            if rng.random() > 0.3:
                flight["earlier"] = flight["later"] = 0

    def pick_city(self, *excluded):
        return super().pick_city(*excluded) if HUB in excluded else HUB


class SlotAirline(Airline):
    """It has no room at the hub beyond the five-minute slots that it holds, each with a limit of its own."""

    def pick_city(self, *excluded):
        return HUB if HUB not in excluded and self.rng.random() < 0.5 else super().pick_city(*excluded)

    def add_limits(self, airport):
        if airport != HUB:
            return super().add_limits(airport)
        for start in range(0, DAY, 5):
            limit = {"airport": HUB, "movements": "both", "from": start, "until": start + 5, "minutes": 5}
            self.limits.append({**limit, "limit": busiest_span(limit, self.flights)})


class RoundTheClockAirline(Airline):
    """Its aircraft start at any minute, and have little or no time to spare before the next day."""

    LIMITS = [
        ("both", 0, DAY, 60), ("both", 22 * 60, 30 * 60, 30), ("arrivals", 23 * 60 + 15, 24 * 60 + 45, 90),
        ("departures", 20 * 60, 26 * 60, 10),
    ]

    def add_aircraft(self, name):
        """Adds one to three aircraft, which fly each other's sequences in turn."""
        rng = self.rng
        count = rng.choice([1, 1, 2, 3])
        names = [f"{name}-{n}" for n in range(count)]
        bases = [self.pick_city() for _ in names]
        earliest = rng.randrange(DAY - 120)
        starts = [earliest + rng.randrange(120) for _ in names]
        turnarounds = [rng.choice([30, 35, 41]) for _ in names]
        is_open_ended = rng.random() < 0.3
        for today in range(count):
            tomorrow = (today + 1) % count
            # A sequence has to suit every aircraft that gets to it.
            turnaround = max(turnarounds[:today + 1] if is_open_ended else turnarounds)
            if today == count - 1 and is_open_ended:
                # It ends elsewhere, too late to fly its own sequence again, and has no next day.
                end, lands, next_day = self.pick_city(bases[today]), starts[today] + DAY + 20, ""
            else:
                end, lands = bases[tomorrow], starts[tomorrow] + DAY - turnaround - rng.choice([0, 0, 3, 10])
                next_day = names[tomorrow] if count > 1 or rng.random() < 0.3 else ""
            legs = self.add_day(bases[today], end, starts[today], lands, turnaround)
            self.aircraft.append(Aircraft(names[today], turnarounds[today], legs, next_day))

    def add_day(self, here, end, now, lands, turnaround):
        """Returns the numbers of flights that go from `here` at `now` to `end` at `lands`."""
        legs, last_departure = [], min(lands - 60, now + DAY - 1)
        while now < last_departure - 7 * 60 or here == end:
            to, arrives = self.pick_city(here), now + self.rng.randrange(45, 150)
            legs.append(self.add_flight(here, to, now, arrives))
            here, now = to, arrives + turnaround + self.rng.choice([0, 4, 10, 20, 40])
        return legs + [self.add_flight(here, end, last_departure, lands)]
