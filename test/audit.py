#!/usr/bin/env python3
"""Audits what the built program prints for a large class, as a doubtful student would."""
import hashlib
import itertools
import json
import os
import random
import re
import subprocess
import time
from collections import Counter
from fractions import Fraction

NO_PLACE = "(no place)"
SEED = "3 1 4 1 5"


def make_class(students, projects):
    """Most students want the first few projects."""
    rng = random.Random(1)
    capacities = {f"p{i}": rng.randint(0, 2 * students // projects) for i in range(projects)}
    rankings = {}
    for student in range(students):
        order = sorted(range(projects), key=lambda i: rng.random() * (i + 1))
        rankings[f"s{student}"] = [f"p{i}" for i in order[: rng.randint(0, projects)]]
    return capacities, rankings


def run(*arguments):
    return subprocess.check_output([os.environ["PROGRAM"], *arguments, "class.csv"], text=True)


def courses(capacities, rankings):
    """Yields what each student is eating and for how long, each time that it changes."""
    left, time_left = dict(capacities), Fraction(1)
    while time_left > 0:
        eating = {
            student: next((project for project in ranking if left[project] > 0), NO_PLACE)
            for student, ranking in rankings.items()
        }
        crowds = Counter(place for place in eating.values() if place != NO_PLACE)
        step = min([time_left] + [Fraction(left[project], n) for project, n in crowds.items()])
        yield eating, step
        for project, crowd in crowds.items():
            left[project] -= step * crowd
        time_left -= step


def probabilistic_serial(capacities, rankings):
    chances = Counter()
    for eating, step in courses(capacities, rankings):
        for pair in eating.items():
            chances[pair] += step
    return dict(chances)


def winning_ticket(seed, total):
    bits = total.bit_length()
    digests = (hashlib.sha256(f"{i}:{seed}".encode()).digest() for i in itertools.count())
    while True:
        number = int.from_bytes(b"".join(itertools.islice(digests, (bits + 255) // 256)), "big")
        if number % 2**bits < total:
            return number % 2**bits


def read_table(text):
    """Returns the chances that aren't zero, and each student's cell in the second column."""
    chances, second_column = {}, {}
    for line in text.splitlines()[1:]:
        cells = re.split(" {2,}", line)
        if cells[0]:
            student = cells[0]
            second_column[student] = cells[1]
        if cells[-1] != "0":
            chances[student, cells[-3]] = Fraction(cells[-1])
    return chances, second_column


def read_assignment(text):
    heading, *teams = text.splitlines()
    chance, first, last = re.search(r"chance (\S+), tickets (\d+) to (\d+)", heading).groups()
    pairs = []
    for team in teams:
        _, place, members = re.split(" {2,}", team)
        pairs += [(student, place) for student in members.split("; ")]
    return Fraction(chance), int(first), int(last) + 1, pairs


def fingerprint(value):
    return hashlib.sha256(json.dumps(value, sort_keys=True).encode()).hexdigest()[:32]


def write_class(capacities, rankings, minimums):
    with open("class.csv", "w") as file:
        for project, capacity in capacities.items():
            minimum = [minimums[project]] if project in minimums else []
            print("project", project, capacity, *minimum, sep=",", file=file)
        for student, ranking in rankings.items():
            print("student", student, *ranking, sep=",", file=file)


def audit(capacities, rankings):
    """Checks every promise, and returns each assignment's tickets and places."""
    write_class(capacities, rankings, {})
    published, _ = read_table(run("odds"))
    assert published == probabilistic_serial(capacities, rankings)

    lottery = [read_assignment(text) for text in run("lottery").split("\n\n")]
    total, dealt, won = lottery[-1][2], 0, Counter()
    for chance, first, end, pairs in lottery:
        assert first == dealt and chance == Fraction(end - first, total) > 0
        assert len(pairs) == len(dict(pairs)) == len(rankings)
        sizes = Counter(place for _, place in pairs)
        assert all(sizes[project] <= capacity for project, capacity in capacities.items())
        for student, place in pairs:
            assert place == NO_PLACE or place in rankings[student]
            won[student, place] += end - first
        dealt = end
    assert {pair: Fraction(tickets, total) for pair, tickets in won.items()} == published

    summary, table = run("draw", "--seed", SEED).split("\n\n")
    ticket = winning_ticket(SEED, total)
    [places] = [dict(pairs) for _, first, end, pairs in lottery if first <= ticket < end]
    assert f"Ticket      {ticket}\n" in summary
    assert read_table(table) == (published, places)
    return [(first, end, dict(pairs)) for _, first, end, pairs in lottery]


def without(closed, capacities):
    return {project: 0 if project in closed else places for project, places in capacities.items()}


def close_projects(capacities, rankings, minimums, listed):
    """Follows README.md's rule, and returns the projects that stay closed and that reopen."""

    def short(closed):
        averages = Counter()
        for eating, step in courses(without(closed, capacities), rankings):
            for place, crowd in Counter(eating.values()).items():
                averages[place] += crowd * step
        return {
            project: averages[project]
            for project, minimum in minimums.items()
            if project not in closed and minimum >= 2 and averages[project] < minimum
        }

    order = []
    while averages := short(order):
        last_name_first = sorted(averages, reverse=True)
        order.append(min(last_name_first, key=lambda name: (listed[name], averages[name])))
    closed = set(order)
    for project in reversed(order):
        if not short(closed - {project}):
            closed.remove(project)
    return closed, set(order) - closed


def audit_minimums(capacities, rankings, minimums):
    """Checks what closes and each team's sizes, and returns how many closed and reopened."""
    listed = Counter(project for ranking in rankings.values() for project in ranking)
    closed, reopened = close_projects(capacities, rankings, minimums, listed)
    lottery = audit(without(closed, capacities), rankings)
    commands = [["odds"], ["lottery"], ["draw", "--seed", SEED]]
    by_hand = [run(*command) for command in commands]

    write_class(capacities, rankings, minimums)
    names = "; ".join(project for project in capacities if project in closed)
    for command, rest in zip(commands, by_hand):
        assert run(*command) == f"Closed: {names}\n\n{rest}"

    started = time.monotonic()
    shown = [re.split(" {2,}", line) for line in run("projects").splitlines()[1:]]
    assert time.monotonic() - started < 5

    teams = [Counter(places.values()) for _, _, places in lottery]
    expected = []
    for place in [*capacities, NO_PLACE]:
        sizes = sorted({team[place] for team in teams})
        minimum = minimums.get(place, 1)
        assert sizes == [0] if place in closed else minimum == 1 or sizes[0] >= minimum
        row = [place, "closed" if place in closed else " or ".join(map(str, sizes))]
        if place != NO_PLACE:
            row[1:1] = map(str, [listed[place], minimum if minimum > 1 else "-", capacities[place]])
        expected.append(row)
    assert shown == expected
    return len(closed), len(reopened)


def make_class_with_minimums():
    """1,000 students rank 10 of 100 projects, which need about twice as many students."""
    rng = random.Random(1)
    capacities = {f"p{i}": rng.randint(10, 30) for i in range(100)}
    minimums = {project: places - rng.randint(0, 4) for project, places in capacities.items()}
    rankings = {f"s{student}": rng.sample(list(capacities), 10) for student in range(1000)}
    return capacities, rankings, minimums


def audit_volunteers(capacities, rankings, minimums):
    """Every other student ends with "any", which has to print what typing the rest out does."""
    listed = Counter(project for ranking in rankings.values() for project in ranking)
    by_need = sorted(capacities, key=lambda project: (listed[project], project))
    with_word, typed_out = dict(rankings), dict(rankings)
    for student, own in list(rankings.items())[::2]:
        with_word[student] = own + ["any"]
        typed_out[student] = own + [project for project in by_need if project not in own]

    for command in [["projects"], ["odds"], ["lottery"], ["draw", "--seed", SEED]]:
        write_class(capacities, typed_out, minimums)
        expected = run(*command)
        write_class(capacities, with_word, minimums)
        assert run(*command) == expected


# A published draw has to stay repeatable, so each class's lottery is pinned. If one changes, mend
# the program and leave the digest alone.
for students, projects, class_digest, lottery_digest in [
    (30, 6, "217af73876f446309f63bb393a1ede4c", "10276fa3d17aa8031d60bf61d8d61a95"),
    (1000, 120, "bcedeafd7b8926a555ecc09e29b5c869", "bcffe09404c03cf53a2891a95502637d"),
]:
    sample = make_class(students, projects)
    assert fingerprint(sample) == class_digest, "this Python's random numbers make another class"
    assert fingerprint(audit(*sample)) == lottery_digest, f"the lottery for {students} has changed"

assert audit_minimums(*make_class_with_minimums()) == (47, 1)
audit_volunteers(*make_class_with_minimums())
