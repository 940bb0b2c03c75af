#!/usr/bin/env python3
"""Transfers a stadium-sized show with the built program, and checks every value in the scenes
against the input files and the lamps that the report names. It does so with no options, with a
plan, with that plan and --fill, and with least levels too."""
import json
import math
import os
import random
import re
import subprocess
import time

BAND_LAMPS, FESTIVAL_LAMPS, CUES = 200, 240, 1000
rng = random.Random(1)


def point(reach, depth, height):
    return {"x": rng.randint(-reach, reach), "y": rng.randint(0, depth), "z": rng.randint(0, height)}


def color():
    return "#%06x" % rng.randrange(1, 1 << 24)


def festival_lamp(number):
    def axis(degrees):
        return {"degrees": degrees, "max": 65535, "reversed": rng.random() < 0.5}

    # These heads can point anywhere, so every one of them has to hit its spot.
    head = {"pan": axis(540), "tilt": axis(360), "facing": rng.randint(-180, 180),
            "mount": rng.choice(["hanging", "standing"])}
    wheel = [{"value": 20 * slot + 3, "color": color()} for slot in range(12)]
    return {
        "name": f"F{number}", "at": point(1000, 1200, 900), "dimmer": rng.choice([1, 100, 255, 65535]),
        "color": rng.choice([{"rgb": 255}, {"wheel": wheel}, {"gel": color()}]),
        "beam": rng.choice([{"moving": head}, {"fixed": point(400, 500, 200)}]),
    }


def cue(number):
    blackout = rng.random() < 0.05
    choices = {"level": [0] if blackout else range(101), "color": list(colors), "aim": list(spots),
               "effect": ["off", "off", "swirl"]}
    changes = []
    for _ in range(6):
        setting = rng.choice(list(choices))
        changes.append({"lamps": rng.sample(names, 20), setting: rng.choice(choices[setting])})
    return {"number": str(CUES - number), "name": "", "delay_ms": rng.randrange(500),
            "fade_ms": rng.randrange(9000), "blackout": blackout, "changes": changes}


def miss_in_degrees(lamp, sent, spot):
    head = lamp["beam"]["moving"]
    pan, tilt = (
        math.radians((sent[name] / head[name]["max"] - 0.5) * head[name]["degrees"])
        * (-1 if head[name]["reversed"] else 1)
        for name in ("pan", "tilt"))
    down = 1 if head["mount"] == "hanging" else -1
    bearing = math.radians(head["facing"]) + down * pan
    beam = (-math.sin(bearing) * math.sin(tilt), -math.cos(bearing) * math.sin(tilt),
            -down * math.cos(tilt))
    target = [spot[name] - lamp["at"][name] for name in "xyz"]
    unit = [part / math.hypot(*target) for part in target]
    return math.degrees(2 * math.asin(math.dist(beam, unit) / 2))


def check_ranges(lamp, values):
    def within(value, low, high):
        assert type(value) is int and low <= value <= high, values

    assert values["lamp"] == lamp["name"]
    within(values["dimmer"], 0, lamp["dimmer"])
    if "rgb" in lamp["color"]:
        for name in ("red", "green", "blue"):
            within(values["color"]["rgb"][name], 0, 255)
    elif "wheel" in lamp["color"]:
        assert values["color"]["wheel"] in range(3, 240, 20)
    else:
        assert values["color"] == "gel"

    assert ("head" in values) == ("moving" in lamp["beam"])
    if "head" in values:
        for name in ("pan", "tilt"):
            swing = (values["head"]["effect"] or {}).get(name + "_swing", 0)
            within(values["head"][name], swing, 65535 - swing)


def warned_cues(report, complaint):
    warned = set()
    for lamp, ranges in re.findall(rf" on (F\d+) +{complaint} in cues? (.*)", report):
        for ends in (text.split(" to ") for text in ranges.split(", ")):
            warned |= {(lamp, str(number)) for number in range(int(ends[-1]), int(ends[0]) + 1)}
    return warned


def percent_kept(lamp, sent, name):
    axis = lamp["beam"]["moving"][name]
    full_swing = math.ceil(show["effects"]["swirl"][name] * axis["max"] / axis["degrees"])
    return 100 * sent["effect"][name + "_swing"] // full_swing


colors = {f"c{number}": color() for number in range(50)} | {"out": "#000000"}
spots = {f"s{number}": point(400, 500, 200) for number in range(50)}
names = [f"B{number}" for number in range(BAND_LAMPS)]
show = {
    "stage": {"width": 800, "depth": 500, "height": 400}, "colors": colors, "spots": spots,
    "effects": {"swirl": {"shape": "circle", "pan": 40, "tilt": 40, "period_ms": 3000}},
    "lamps": [{"name": name, "at": point(400, 500, 400), "aim": "s0", "color": "c0"} for name in names],
    "cues": [cue(number) for number in range(CUES)],
}
lamps = [festival_lamp(number) for number in range(FESTIVAL_LAMPS)]
with open("show.json", "w") as file:
    json.dump(show, file)
with open("festival.json", "w") as file:
    json.dump({"stage": {"width": 2000, "depth": 1200, "height": 900}, "lamps": lamps}, file)


def transfer(*options, least={}):
    """Returns each part's lamps, the stand-in first, and the scenes, once it has checked them."""
    started = time.monotonic()
    report = subprocess.check_output(
        [os.environ["PROGRAM"], "show.json", "festival.json", "--out", "scenes.json", *options], text=True)
    print(f"transferred in {time.monotonic() - started:.1f} s", *options)
    with open("scenes.json") as file:
        scenes = json.load(file)

    rows = re.findall(r"^  (B\d+) +on (F\d+(?:, .*)?)$", report, re.M)
    players = {band: re.findall(r"F\d+", row) for band, row in rows}
    sources = {lamp: band for band in players for lamp in players[band]}
    assert len(sources) == sum(map(len, players.values()))
    assert len(rows) == len(players) > BAND_LAMPS // 2
    check_scenes(report, scenes, sources, least)
    return players, scenes


def check_scenes(report, scenes, sources, least):
    looks = {name: {"level": 0, "color": "c0", "aim": "s0", "effect": "off"} for name in names}
    stilled, narrowed, earlier = set(), set(), {}
    assert len(scenes) == CUES
    for written, scene in zip(show["cues"], scenes):
        assert scene["cue"] == {key: value for key, value in written.items() if key != "changes"}
        for change in written["changes"]:
            for name in change["lamps"]:
                looks[name].update(change)
        if written["blackout"]:
            for look in looks.values():
                look["level"] = 0

        assert len(scene["lamps"]) == FESTIVAL_LAMPS
        for lamp, values in zip(lamps, scene["lamps"]):
            check_ranges(lamp, values)
            if lamp["name"] not in sources:
                assert values["dimmer"] == 0
                continue

            look = looks[sources[lamp["name"]]]
            level = 0 if written["blackout"] else max(look["level"], least.get(sources[lamp["name"]], 0))
            peak = max(bytes.fromhex(colors[look["color"]][1:]))
            assert abs(values["dimmer"] - level / 100 * peak / 255 * lamp["dimmer"]) < 1
            assert (values["dimmer"] == 0) == (level == 0 or peak == 0)
            earlier_aim, earlier_values = earlier.get(lamp["name"], (None, None))
            earlier[lamp["name"]] = look["aim"], values
            if peak == 0 and earlier_values:
                assert values["color"] == earlier_values["color"]

            if "head" in values:
                assert miss_in_degrees(lamp, values["head"], spots[look["aim"]]) < 0.06
                assert (values["head"]["effect"] is None) == (look["effect"] == "off")
                if look["aim"] == earlier_aim:
                    assert all(values["head"][name] == earlier_values["head"][name] for name in ("pan", "tilt"))
                if look["effect"] != "off" and values["dimmer"] > 0:
                    # Unwound, these heads have room to pan at any spot, so only tilt can narrow them.
                    pan, tilt = (percent_kept(lamp, values["head"], name) for name in ("pan", "tilt"))
                    assert pan >= min(tilt, 75)
                    if tilt < 75:
                        narrowed.add((lamp["name"], written["number"]))
            elif look["effect"] != "off":
                stilled.add((lamp["name"], written["number"]))

    assert stilled and stilled == warned_cues(report, "can't run swirl")
    assert narrowed and narrowed == warned_cues(report, "swirl narrowed")


players, _ = transfer()
assert all(len(on) == 1 for on in players.values())

free = [lamp["name"] for lamp in rng.sample(lamps, 30)]
pins = {name: [free.pop() for _ in range(number % 4)] for number, name in enumerate(rng.sample(names, 16))}
plan = {"pins": [{"part": part, "on": on} for part, on in pins.items()], "barred": free}
with open("plan.json", "w") as file:
    json.dump(plan, file)

planned, planned_scenes = transfer("--plan", "plan.json")
filled, filled_scenes = transfer("--plan", "plan.json", "--fill", "99")
for players in planned, filled:
    assert not any(lamp in free for on in players.values() for lamp in on)
    for part, on in pins.items():
        assert players.get(part, [])[:1] == on[:1] and set(players.get(part, [])) == set(on)

playing = {lamp for on in planned.values() for lamp in on}
assert sum(map(len, filled.values())) > len(playing)
assert {part: on[0] for part, on in filled.items()} == {part: on[0] for part, on in planned.items()}
for without, scene in zip(planned_scenes, filled_scenes):
    for before, after in zip(without["lamps"], scene["lamps"]):
        assert before == after or before["lamp"] not in playing


def transfer_with_least(least):
    with open("least.json", "w") as file:
        json.dump(plan | {"least": [{"part": part, "level": level} for part, level in least.items()]}, file)
    return transfer("--plan", "least.json", "--fill", "99", least=least)


assert transfer_with_least(dict.fromkeys(names, 0)) == (filled, filled_scenes)
transfer_with_least({name: rng.randint(0, 100) for name in rng.sample(names, 150)})
