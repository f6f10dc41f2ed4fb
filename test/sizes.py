#!/usr/bin/env python3
"""Runs the built program on a whole year of noisy hours, on 2,000 districts, and on ten years of
rows before the period."""
import datetime
import json
import os
import pathlib
import random
import subprocess

EXAMPLE = pathlib.Path(__file__).resolve().parent.parent / "examples" / "beijing.json"
FIRST = datetime.datetime(2027, 1, 8, 6)


def check(setup):
    """Only the last hour of the last district is severe, and a few of the first's are missing."""
    districts = setup["places"]["districts"]
    rows = ["time," + ",".join(districts)]
    level = 100
    for hour in range(setup["hours"]):
        level = min(max(level + random.randint(-20, 20), 20), 220)
        cells = [str(level + random.randint(-20, 20)) for _ in districts]
        if hour % 40 == 7:
            cells[0] = "NA"
        if hour == setup["hours"] - 1:
            cells[-1] = "250.1"
        rows.append(f"{FIRST + datetime.timedelta(hours=hour)}," + ",".join(cells))

    pathlib.Path("setup.json").write_text(json.dumps(setup))
    pathlib.Path("grid.csv").write_text("\n".join(rows) + "\n")

    def run(*arguments):
        command = [os.environ["PROGRAM"], "setup.json", "grid.csv", *arguments]
        return subprocess.check_output(command, encoding="utf-8").removesuffix("\n")

    for product in ["bulletin", "radio"]:
        text = run("--only", product)
        assert len(text) <= setup[product]["limit"], text
        assert "severe" in text and districts[-1] in text, text

    messages = run("--only", "messages").split("\n")
    assert len(messages) == len(districts)
    for district, message in zip(districts, messages):
        assert message.startswith(district) and len(message) <= setup["message"]["limit"], message
        assert ("severe" in message) == (district == districts[-1]), message
    assert "Forecast has gaps" in messages[0], messages[0]

    # If all but severe air is clean, only the first district and the last need a message.
    red = setup["alerts"][-1]
    setup.update(clean_through="heavy", alerts=[red])
    for style in [setup["bulletin"], setup["radio"], setup["message"]]:
        style["advice"] = {red["name"]: style["advice"][red["name"]]}
    setup["places"]["regions"] = []
    pathlib.Path("setup.json").write_text(json.dumps(setup))
    messages = run("--only", "messages").split("\n")
    assert run("--skip-clean").split("\n")[-6:] == [
        "== District messages ==",
        messages[0],
        messages[-1],
        "",
        "== Clean air, so no message ==",
        ", ".join(districts[1:-2]) + " and " + districts[-2],
    ]


random.seed(1)

year = json.loads(EXAMPLE.read_text())
year["hours"] = 365 * 24
year["bulletin"]["limit"] = 10_000_000
check(year)

country = json.loads(EXAMPLE.read_text())
country["hours"] = 7 * 24
country["places"]["districts"] += [f"County {number}" for number in range(1984)]
check(country)

# Only the first day is heavy. Every dip after it is an hour short of lasting, so its alert stands.
decade = json.loads(EXAMPLE.read_text())
decade["lasting_hours"] = 365 * 24
districts = decade["places"]["districts"]
rows = ["time," + ",".join(districts)]
for hour in range(10 * 365 * 24):
    cell = "200" if hour < 24 else "" if hour % (365 * 24) == 0 else "20"
    rows.append(f"{FIRST + datetime.timedelta(hours=hour)}" + f",{cell}" * len(districts))

pathlib.Path("setup.json").write_text(json.dumps(decade))
pathlib.Path("grid.csv").write_text("\n".join(rows) + "\n")
command = [os.environ["PROGRAM"], "setup.json", "grid.csv", "--from", "2037-01-02T06:00"]
output = subprocess.check_output(command, encoding="utf-8")
assert output.count("Orange alert") == 2 + len(districts), output
alert = "Orange alert for all districts from Friday morning through Saturday night."
assert alert in output, output
