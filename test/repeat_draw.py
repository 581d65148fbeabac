#!/usr/bin/env python3
"""Runs the built program on a large book, and checks its pack as a second auditor would.

The draw is repeated from the steps in record.txt, with none of the program's code. To try another
size, pass the number of holdings.
"""
import csv
import hashlib
import html
import os
import random
import re
import subprocess
import sys
import time
from collections import defaultdict
from decimal import Decimal
from pathlib import Path

HOLDING_COUNT = int(sys.argv[1]) if len(sys.argv) > 1 else 200_000
SEED = "Prüfung 2026"

# For each category, the intervals of its strata, in centimes or in holdings.
PLANS = {
    "Cash": {"positive": 10_000_000_000, "negative": 500_000_000, "zero": 100},
    "Métaux": {"positive": 2_000_000_000, "negative": 2_000_000_000, "zero": None},
}


def francs(centimes):
    return str(Decimal(centimes).scaleb(-2))


def write_csv(name, header, rows):
    with open(name, "w", newline="", encoding="utf-8") as file:
        csv.writer(file).writerows([header.split(), *rows])


def read_sheet(name):
    with open(f"pack/{name}", newline="", encoding="utf-8-sig") as file:
        return list(csv.DictReader(file, delimiter=";"))


def make_inputs():
    rng = random.Random(1)
    mail = {f"C{n}": rng.choice(["send"] * 9 + ["no_mail"]) for n in range(HOLDING_COUNT // 10)}
    clients, categories = list(mail), list(PLANS)
    holdings = []
    for n in range(HOLDING_COUNT):
        value = rng.choice([1] * 18 + [-1, 0]) * int(rng.lognormvariate(14, 2.5))
        holdings.append((rng.choice(clients), f"H{n}", rng.choice(categories), value))

    write_csv("holdings.csv", "client_id holding_id category description value_chf",
              [(client, id, category, "Account", francs(value))
               for client, id, category, value in holdings])
    write_csv("mailing.csv", "client_id name address language mail",
              [(client, f"Name {client}", f"Street {client}\nBern", "de", choice)
               for client, choice in mail.items()])
    write_csv("plan.csv", "category interval negative_interval zero_every",
              [(name, francs(plan["positive"]), francs(plan["negative"]), plan["zero"] or "none")
               for name, plan in PLANS.items()])
    return holdings, mail


def run(out):
    started = time.monotonic()
    subprocess.run([os.environ["PROGRAM"], "--holdings", "holdings.csv", "--mailing", "mailing.csv",
                    "--plan", "plan.csv", "--seed", SEED, "--as-of", "2026-12-31", "--bank", "Bank",
                    "--reply-to", "Auditors", "--out", out], check=True)
    print(f"{HOLDING_COUNT} holdings took {time.monotonic() - started:.1f} s")


def repeat_draw(holdings):
    """Yields each row that the worksheet should have."""
    strata = defaultdict(list)
    for client, id, category, value in sorted(holdings):
        stratum = "positive" if value > 0 else "negative" if value < 0 else "zero"
        strata[category, stratum].append((client, id, value))

    for category in sorted(PLANS):
        for stratum in ["positive", "negative", "zero"]:
            yield from repeat_walk(category, stratum, strata[category, stratum])


def repeat_walk(category, stratum, members):
    def shown(units):
        return "" if units is None else str(units) if stratum == "zero" else francs(units)

    interval = PLANS[category][stratum]
    digest = hashlib.sha256(f"{SEED}|{category}|{stratum}".encode()).hexdigest()
    start = int(digest, 16) % interval + 1 if interval else None
    point, total = start, 0
    for client, id, value in members:
        before, total, hit = total, total + (abs(value) or 1), []
        while interval and point <= total:
            hit.append(point)
            point += interval
        yield {"category": category, "stratum": stratum, "client_id": client, "holding_id": id,
               "value_chf": francs(value), "start": shown(start), "interval": shown(interval),
               "total_before": shown(before), "total_after": shown(total),
               "points_hit": str(len(hit)), "first_point": shown(hit[0] if hit else None),
               "selected": "yes" if hit else "no"}


def check_worksheet(holdings):
    """Compares every cell with the repeated draw, and returns the ids that it selects."""
    expected, worksheet = list(repeat_draw(holdings)), read_sheet("worksheet.csv")
    assert len(worksheet) == len(expected) == len(holdings)
    for row, repeated in zip(worksheet, expected):
        assert row == repeated, (row, repeated)
    return {row["holding_id"] for row in expected if row["selected"] == "yes"}


def check_sample(holdings, selected):
    assert sorted(row["holding_id"] for row in read_sheet("selection.csv")) == sorted(selected)

    large = {id for _, id, category, value in holdings if abs(value) >= PLANS[category]["positive"]}
    assert large and large < selected

    total = read_sheet("reconciliation.csv")[-1]
    assert total["whole_chf"] == francs(sum(value for _, _, _, value in holdings))
    assert total["sampled_chf"] == francs(sum(v for _, id, _, v in holdings if id in selected))
    assert total["unsampled_chf"] == francs(sum(v for _, id, _, v in holdings if id not in selected))

    record = Path("pack/record.txt").read_text(encoding="utf-8")
    for label, name in [("holdings", "holdings"), ("instructions", "mailing"), ("plan", "plan")]:
        assert f"{label}: {hashlib.sha256(Path(name + '.csv').read_bytes()).hexdigest()}" in record


def check_letters(holdings, mail, selected):
    owned = defaultdict(dict)
    for client, id, _, value in holdings:
        owned[client][id] = value
    asked = sorted({client for client, id, _, _ in holdings if id in selected})

    checklist, follow_ups = read_sheet("checklist.csv"), read_sheet("follow-up.csv")
    assert checklist and follow_ups
    assert [row["client_id"] for row in checklist] == [c for c in asked if mail[c] == "send"]
    assert [row["client_id"] for row in follow_ups] == [c for c in asked if mail[c] == "no_mail"]
    assert len(os.listdir("pack/letters")) == len(checklist)
    for row in checklist:
        letter = Path(f"pack/letters/{row['reference']}.html").read_text(encoding="utf-8")
        assert set(re.findall(r"\bC\d+", letter)) == {row["client_id"]}
        assert sorted(re.findall(r"\bH\d+", letter)) == sorted(owned[row["client_id"]])
        assert set(re.findall(r"\b[LF]\d+", letter)) == {row["reference"]}
        assert f'<thead><tr><th colspan="4">Referenz {row["reference"]}</th></tr>' in letter

        # Each holding is shown with its own value, and then comes their total.
        values = [owned[row["client_id"]][id] for id in re.findall(r"\bH\d+", letter)]
        shown = re.findall(r">(-?\d+\.\d\d)</td>", html.unescape(letter).replace("'", ""))
        assert shown == [francs(value) for value in [*values, sum(values)]]

    for row in checklist + follow_ups:
        own = owned[row["client_id"]]
        assert row["whole_chf"] == francs(sum(own.values()))
        assert row["sampled_chf"] == francs(sum(own[id] for id in own if id in selected))


def check_references():
    references = {}
    for prefix, name in [("L", "checklist.csv"), ("F", "follow-up.csv")]:
        rows = read_sheet(name)
        assert len(rows) > 1
        for number, row in enumerate(rows, start=1):
            assert row["reference"] == f"{prefix}{number:04}", row
            references[row["client_id"]] = row["reference"]

    for row in read_sheet("selection.csv"):
        assert row["reference"] == references[row["client_id"]], row


def main():
    holdings, mail = make_inputs()
    run("pack")
    selected = check_worksheet(holdings)
    check_sample(holdings, selected)
    check_letters(holdings, mail, selected)
    check_references()

    # Only its owner can read the pack, and a second run gives the same bytes.
    assert all(path.stat().st_mode & 0o077 == 0 for path in [Path("pack"), *Path("pack").rglob("*")])
    run("again")
    subprocess.run(["diff", "-rq", "pack", "again"], check=True)


main()
