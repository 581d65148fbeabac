#!/usr/bin/env python3
"""Runs the built program on a large book, and checks what it writes as a second auditor would.

The draw is repeated, and replies to it are evaluated, from the steps in record.txt, with none of the
program's code. Each reminder is compared with the pack's letter. A function named repeat_* works out
what's due, and one named check_* compares the program's files with that. To try another size, pass
the number of holdings.
"""
import csv
import hashlib
import html
import math
import os
import random
import re
import subprocess
import sys
import time
from collections import defaultdict
from decimal import Decimal
from fractions import Fraction
from pathlib import Path
from types import SimpleNamespace

HOLDING_COUNT = int(sys.argv[1]) if len(sys.argv) > 1 else 200_000
SEED = "Prüfung 2026"

# For each category, the intervals of its strata, in centimes or in holdings.
PLANS = {
    "Cash": {"positive": 10_000_000_000, "negative": 500_000_000, "zero": 100},
    "Métaux": {"positive": 2_000_000_000, "negative": 2_000_000_000, "zero": None},
}


def francs(centimes):
    return str(Decimal(centimes).scaleb(-2))


def write_csv(name, header, rows):
    with open(name, "w", newline="", encoding="utf-8") as file:
        csv.writer(file).writerows([header.split(), *rows])


def read_sheet(name, folder="pack"):
    with open(f"{folder}/{name}", newline="", encoding="utf-8-sig") as file:
        return list(csv.DictReader(file, delimiter=";"))


def write_inputs():
    rng = random.Random(1)
    mail = {f"C{n}": rng.choice(["send"] * 9 + ["no_mail"]) for n in range(HOLDING_COUNT // 10)}
    clients, categories = list(mail), list(PLANS)
    holdings = []
    for n in range(HOLDING_COUNT):
        value = rng.choice([1] * 18 + [-1, 0]) * int(rng.lognormvariate(14, 2.5))
        holdings.append((rng.choice(clients), f"H{n}", rng.choice(categories), value))

    write_csv("holdings.csv", "client_id holding_id category description value_chf",
              [(client, id, category, "Account", francs(value))
               for client, id, category, value in holdings])
    write_csv("mailing.csv", "client_id name address language mail",
              [(client, f"Name {client}", f"Street {client}\nBern", "de", choice)
               for client, choice in mail.items()])
    write_csv("plan.csv", "category interval negative_interval zero_every",
              [(name, francs(plan["positive"]), francs(plan["negative"]), plan["zero"] or "none")
               for name, plan in PLANS.items()])
    return holdings, mail


def run(out, *options):
    started = time.monotonic()
    subprocess.run([os.environ["PROGRAM"], "--holdings", "holdings.csv", "--mailing", "mailing.csv",
                    "--plan", "plan.csv", "--seed", SEED, "--as-of", "2026-12-31", "--bank", "Bank",
                    "--reply-to", "Auditors", "--out", out, *options], check=True)
    print(f"{HOLDING_COUNT} holdings took {time.monotonic() - started:.1f} s")


def stratum_of(value):
    return "positive" if value > 0 else "negative" if value < 0 else "zero"


def repeat_draw(holdings):
    """Yields each row that the worksheet should have."""
    strata = defaultdict(list)
    for client, id, category, value in sorted(holdings):
        strata[category, stratum_of(value)].append((client, id, value))

    for category in sorted(PLANS):
        for stratum in ["positive", "negative", "zero"]:
            yield from repeat_walk(category, stratum, strata[category, stratum])


def repeat_walk(category, stratum, members):
    def shown(units):
        return "" if units is None else str(units) if stratum == "zero" else francs(units)

    interval = PLANS[category][stratum]
    digest = hashlib.sha256(f"{SEED}|{category}|{stratum}".encode()).hexdigest()
    start = int(digest, 16) % interval + 1 if interval else None
    point, total = start, 0
    for client, id, value in members:
        before, total, hit = total, total + (abs(value) or 1), []
        while interval and point <= total:
            hit.append(point)
            point += interval
        yield {"category": category, "stratum": stratum, "client_id": client, "holding_id": id,
               "value_chf": francs(value), "start": shown(start), "interval": shown(interval),
               "total_before": shown(before), "total_after": shown(total),
               "points_hit": str(len(hit)), "first_point": shown(hit[0] if hit else None),
               "selected": "yes" if hit else "no"}


def check_worksheet(holdings):
    """Compares every cell with the repeated draw, and returns the ids that it selects."""
    expected, worksheet = list(repeat_draw(holdings)), read_sheet("worksheet.csv")
    assert len(worksheet) == len(expected) == len(holdings)
    for row, repeated in zip(worksheet, expected):
        assert row == repeated, (row, repeated)
    return {row["holding_id"] for row in expected if row["selected"] == "yes"}


def check_sample(holdings, selected):
    assert sorted(row["holding_id"] for row in read_sheet("selection.csv")) == sorted(selected)

    large = {id for _, id, category, value in holdings if abs(value) >= PLANS[category]["positive"]}
    assert large and large < selected

    total = read_sheet("reconciliation.csv")[-1]
    assert total["whole_chf"] == francs(sum(value for _, _, _, value in holdings))
    assert total["sampled_chf"] == francs(sum(v for _, id, _, v in holdings if id in selected))
    assert total["unsampled_chf"] == francs(sum(v for _, id, _, v in holdings if id not in selected))

    record = Path("pack/record.txt").read_text(encoding="utf-8")
    for label, name in [("holdings", "holdings"), ("instructions", "mailing"), ("plan", "plan")]:
        assert f"{label}: {hashlib.sha256(Path(name + '.csv').read_bytes()).hexdigest()}" in record


def check_letters(holdings, mail, selected):
    owned = defaultdict(dict)
    for client, id, _, value in holdings:
        owned[client][id] = value
    asked = sorted({client for client, id, _, _ in holdings if id in selected})

    checklist, follow_ups = read_sheet("checklist.csv"), read_sheet("follow-up.csv")
    assert checklist and follow_ups
    assert [row["client_id"] for row in checklist] == [c for c in asked if mail[c] == "send"]
    assert [row["client_id"] for row in follow_ups] == [c for c in asked if mail[c] == "no_mail"]
    assert len(os.listdir("pack/letters")) == len(checklist)
    for row in checklist:
        letter = Path(f"pack/letters/{row['reference']}.html").read_text(encoding="utf-8")
        assert set(re.findall(r"\bC\d+", letter)) == {row["client_id"]}
        assert sorted(re.findall(r"\bH\d+", letter)) == sorted(owned[row["client_id"]])
        assert set(re.findall(r"\b[LF]\d+", letter)) == {row["reference"]}
        assert f'<thead><tr><th colspan="4">Referenz {row["reference"]}</th></tr>' in letter

        # Each holding is shown with its own value, and then comes their total.
        values = [owned[row["client_id"]][id] for id in re.findall(r"\bH\d+", letter)]
        shown = re.findall(r">(-?\d+\.\d\d)</td>", html.unescape(letter).replace("'", ""))
        assert shown == [francs(value) for value in [*values, sum(values)]]

    for row in checklist + follow_ups:
        own = owned[row["client_id"]]
        assert row["whole_chf"] == francs(sum(own.values()))
        assert row["sampled_chf"] == francs(sum(own[id] for id in own if id in selected))


def check_references():
    references = {}
    for prefix, name in [("L", "checklist.csv"), ("F", "follow-up.csv")]:
        rows = read_sheet(name)
        assert len(rows) > 1
        for number, row in enumerate(rows, start=1):
            assert row["reference"] == f"{prefix}{number:04}", row
            references[row["client_id"]] = row["reference"]

    for row in read_sheet("selection.csv"):
        assert row["reference"] == references[row["client_id"]], row


def write_replies(file, holdings, selected, silent=()):
    """Answers for every sampled holding that isn't in `silent`, and for some of its client's others."""
    rng = random.Random(2)
    asked = {client for client, id, _, _ in holdings if id in selected}
    confirmed = {id: value + rng.choice([0, 1, -1]) * int(rng.lognormvariate(8, 3))
                 for client, id, _, value in holdings
                 if id not in silent and (id in selected or client in asked and rng.random() < 0.1)}
    rows = [(client, id, francs(value), francs(confirmed[id]) if id in confirmed else "")
            for client, id, _, value in holdings if client in asked]
    write_csv(file, "client_id holding_id value_chf confirmed_chf", rows)
    return SimpleNamespace(file=file, confirmed=confirmed, silent=silent)


def repeat_findings(holdings, selected, confirmed, partial):
    """Yields what's known of each holding that's sampled or confirmed.

    `partial` has the category and stratum of every unsampled holding.
    """
    for client, id, category, value in holdings:
        if id not in selected and id not in confirmed:
            continue
        difference = value - confirmed.get(id, value)
        status = ("open" if id not in confirmed else "extra" if id not in selected
                  else "different" if difference else "agreed")
        interval = PLANS[category][stratum_of(value)]
        is_scaled = (status != "extra" and abs(value) < interval
                     and (category, stratum_of(value)) in partial)
        size = abs(difference)
        if is_scaled:
            size = math.ceil(Fraction(size * interval, abs(value))) if value else size * interval
        yield SimpleNamespace(client=client, id=id, category=category, value=value, status=status,
                              difference=difference, size=size, is_scaled=is_scaled)


def repeat_figures(findings, partial):
    """Returns the cells that evaluation.csv should have for these findings."""
    row = {}
    for status in ["agreed", "different", "open"]:
        values = [finding.value for finding in findings if finding.status == status]
        row |= {status: str(len(values)), f"{status}_chf": francs(sum(values))}

    intervals = [PLANS[category][stratum] for category, stratum in partial if stratum != "zero"]
    for name, sign in [("too_high", 1), ("too_low", -1)]:
        own = [finding for finding in findings if finding.difference * sign > 0]
        scaled = sorted((finding.size for finding in own if finding.is_scaled), reverse=True)
        assert len(scaled) > 7
        factors = "1.75 1.55 1.46 1.40 1.36 1.33".split() + ["1.30"] * len(scaled)
        limit = (3 * max(intervals, default=0)
                 + sum(finding.size for finding in own if not finding.is_scaled)
                 + sum(math.ceil(size * Fraction(factor)) for size, factor in zip(scaled, factors)))
        row |= {f"{name}_found_chf": francs(sum(abs(finding.difference) for finding in own)),
                f"{name}_projected_chf": francs(sum(finding.size for finding in own)),
                f"{name}_upper_limit_chf": francs(limit) if row["open"] == "0" else ""}
    return row


def check_evaluation(out, holdings, selected, replies):
    run(out, "--replies", replies.file)
    partial = {(category, stratum_of(value))
               for _, id, category, value in holdings if id not in selected}
    findings = {finding.id: finding
                for finding in repeat_findings(holdings, selected, replies.confirmed, partial)}

    expected = read_sheet("selection.csv")
    references = {row["client_id"]: row["reference"] for row in expected}
    extras = sorted((one.client, one.id) for one in findings.values() if one.status == "extra")
    expected += [{"reference": references[client], "client_id": client, "holding_id": id,
                  "category": findings[id].category, "description": "Account",
                  "value_chf": francs(findings[id].value), "confirmed_chf": ""}
                 for client, id in extras]
    for row in expected:
        finding = findings[row["holding_id"]]
        row |= {"status": finding.status, "difference_chf": "", "projected_chf": ""}
        if finding.status != "open":
            projected = -finding.size if finding.difference < 0 else finding.size
            row |= {"confirmed_chf": francs(replies.confirmed[finding.id]),
                    "difference_chf": francs(finding.difference), "projected_chf": francs(projected)}
    assert extras and read_sheet("results.csv", out) == expected

    expected = [{"category": category, "scope": "category"}
                | repeat_figures([one for one in findings.values() if one.category == category],
                                 [group for group in partial if group[0] == category])
                for category in sorted(PLANS)]
    expected.append({"category": "", "scope": "total"} | repeat_figures(findings.values(), partial))
    assert read_sheet("evaluation.csv", out) == expected
    assert all(path.stat().st_mode & 0o077 == 0 for path in [Path(out), *Path(out).iterdir()])


def check_reminders(holdings, mail, replies, evaluated):
    """`evaluated` is the folder of an evaluation of the same replies, without --remind."""
    run("reminded", "--replies", replies.file, "--remind")
    subprocess.run(["diff", "-rq", "--exclude=reminders", evaluated, "reminded"], check=True)

    owing = {client for client, id, _, _ in holdings if id in replies.silent}
    assert any(mail[client] == "no_mail" for client in owing)
    names = [f"{row['reference']}.html" for row in read_sheet("checklist.csv")
             if row["client_id"] in owing]
    assert 0 < len(names) < len(os.listdir("pack/letters"))
    assert sorted(os.listdir("reminded/reminders")) == sorted(names)
    for name in names:
        first, reminder = Path("pack/letters", name), Path("reminded/reminders", name)
        assert reminder.read_bytes() == first.read_bytes().replace(
            b"<h1>", b"<p><b>Erinnerung. Ihre Antwort steht noch aus.</b></p>\n<h1>")
        assert (reminder.stat().st_mode | reminder.parent.stat().st_mode) & 0o077 == 0


def main():
    holdings, mail = write_inputs()
    run("pack")
    selected = check_worksheet(holdings)
    check_sample(holdings, selected)
    check_letters(holdings, mail, selected)
    check_references()

    complete = write_replies("complete.csv", holdings, selected)
    one_open = write_replies("one_open.csv", holdings, selected, silent={min(selected)})
    many_open = write_replies("many_open.csv", holdings, selected, silent=set(sorted(selected)[::3]))
    check_evaluation("complete", holdings, selected, complete)
    check_evaluation("one_open", holdings, selected, one_open)
    check_evaluation("many_open", holdings, selected, many_open)
    check_reminders(holdings, mail, many_open, evaluated="many_open")

    # Only its owner can read the pack, and a second run gives the same bytes.
    assert all(path.stat().st_mode & 0o077 == 0 for path in [Path("pack"), *Path("pack").rglob("*")])
    run("again")
    subprocess.run(["diff", "-rq", "pack", "again"], check=True)


main()
