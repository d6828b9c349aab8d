#!/usr/bin/env python3
"""Runs the built server on a large school, compares its list with a plain day-by-day count, grades it and merges records.

Each check leaves the school as it found it, which `main` confirms, so they can run in any order.
To run just some, name them as arguments.
"""
import csv, io, json, os, random, subprocess, sys
from concurrent.futures import ThreadPoolExecutor
from contextlib import contextmanager
from datetime import date, timedelta

from built_server import call, expect, running

STUDENTS = int(os.environ.get("STUDENTS", 2000))

# These students have all that a record has room for, at their first rank.
FULL_RECORDS = int(os.environ.get("FULL_RECORDS", 10))
MAX_CLASSES, MAX_SUSPENSIONS = 20000, 500
GRADING = date(2025, 6, 1)
RULES = {
    10: ("classes >= 48 and months_in_grade >= 6 and age >= 12",
         lambda f: f["classes"] >= 48 and f["months_in_grade"] >= 6 and f["age"] >= 12),
    20: ("days_in_grade > 365 or not classes < 100",
         lambda f: f["days_in_grade"] > 365 or f["classes"] >= 100),
}


def is_suspended(student, day):
    return any(first <= day <= (last or date.max) for first, last in student["suspensions"])


def make_student(rng, is_full):
    started = GRADING - timedelta(rng.randrange(-30, 1500))
    later = lambda: started + timedelta(rng.randrange(1, 1500))
    student = {"started": started, "born": started - timedelta(rng.randrange(1500, 9000))}
    if is_full:
        student["classes"] = [(started + timedelta(n // 20), n % 20) for n in range(MAX_CLASSES)]
        student["suspensions"] = [(day, day) for day in (later() for _ in range(MAX_SUSPENSIONS))]
        student["promotions"] = []
        return student

    student["classes"] = {(later(), 18) for _ in range(rng.randrange(300))} | {(started, 18)}
    student["suspensions"] = [
        (day, None if rng.random() < 0.05 else day + timedelta(rng.randrange(200)))
        for day in (later() for _ in range(rng.randrange(5)))
    ]
    days = sorted({later() for _ in range(rng.randrange(3))})
    student["promotions"] = list(zip((day for day in days if not is_suspended(student, day)), (20, 30)))
    return student


def run_sql(statements):
    """Returns a line for each row of the results."""
    done = subprocess.run(["psql", "-qAt", "-v", "ON_ERROR_STOP=1", os.environ["DATABASE_URL"]],
                          input=statements, stdout=subprocess.PIPE, text=True, check=True)
    return done.stdout.splitlines()


def import_students(new):
    """Saves the students straight to the database, and returns them with their ids."""
    ids = run_sql(f"select nextval('student_id_seq') from generate_series(1, {len(new)})")
    students = [{**student, "id": int(id)} for student, id in zip(new, ids, strict=True)]
    lines = []

    def copy(table, rows):
        lines.append(f"copy {table} from stdin;")
        lines.extend("\t".join(r"\N" if cell is None else str(cell) for cell in row) for row in rows)
        lines.append(r"\.")

    copy("student (id, name, born_on, started_on, first_level)",
         ((s["id"], f"Student {s['id']}", s["born"], s["started"], 10) for s in students))
    copy("attendance (student_id, day, starts_at)",
         ((s["id"], day, f"{hour}:00") for s in students for day, hour in s["classes"]))
    copy("suspension (student_id, first_day, last_day)",
         ((s["id"], *row) for s in students for row in s["suspensions"]))
    copy("promotion (student_id, day, level)", ((s["id"], *row) for s in students for row in s["promotions"]))
    lines.append("analyze student, attendance, suspension, promotion;\n")
    run_sql("\n".join(lines))
    return students


@contextmanager
def visitors(new):
    """Adds these students until the block ends, and gives their ids."""
    ids = [student["id"] for student in import_students(new)]
    yield ids
    run_sql(f"delete from student where id = any(array{ids})")


def save_rule(level, rule, token):
    expect(200, "PUT", f"/ranks/{level}/rule", {"rule": rule}, token)


@contextmanager
def white_rule(rule, token):
    """Replaces White's rule until the block ends."""
    save_rule(10, rule, token)
    yield
    save_rule(10, RULES[10][0], token)


def fingerprint():
    """Changes if any of the school's rows does."""
    tables = ("rank", "student", "attendance", "suspension", "promotion", "grading", "result", "graded_line")
    return run_sql("".join(f"select '{table}', count(*), sum(hashtext(saved::text)) from {table} as saved;" for table in tables))


def whole_months(first, last):
    return (last.year - first.year) * 12 + last.month - first.month - (last.day < first.day)


def expected(student):
    """Lives through the student's days one at a time, and returns their level, its start and their figures."""
    level, since, days, classes = 10, student["started"], 0, 0
    promotions, attended = dict(student["promotions"]), {}
    for day, _ in student["classes"]:
        attended[day] = attended.get(day, 0) + 1

    day = student["started"]
    while day <= GRADING:
        classes += attended.get(day, 0)
        if day in promotions:
            level, since, days, classes = promotions[day], day, 0, 0
        if day < GRADING and not is_suspended(student, day):
            days += 1
        day += timedelta(1)

    return level, since, {
        "classes": classes,
        "days_in_grade": days,
        "months_in_grade": whole_months(since, since + timedelta(days)),
        "age": whole_months(student["born"], GRADING) // 12,
    }


def after_margin(student, since, figures):
    """Returns their figures after 5 more classes, and the 30 days that begin with the grading."""
    days = figures["days_in_grade"] + sum(not is_suspended(student, GRADING + timedelta(n)) for n in range(30))
    return {
        "classes": figures["classes"] + 5,
        "days_in_grade": days,
        "months_in_grade": whole_months(since, since + timedelta(days)),
        "age": whole_months(student["born"], GRADING + timedelta(30)) // 12,
    }


def check_list(students, token):
    lines = json.loads(expect(200, "GET", f"/eligibility?date={GRADING}", token=token))["students"]
    started = {s["id"]: s for s in students if s["started"] <= GRADING}
    assert sorted(line["id"] for line in lines) == sorted(started)
    assert {line["status"] for line in lines} == {"eligible", "close", "not_yet", "no_rule"}
    for line in lines:
        level, since, figures = expected(started[line["id"]])
        assert (line["level"], line["figures"]) == (level, figures), (line, level, figures)
        assert (line["status"] == "eligible") == (level in RULES and RULES[level][1](figures)), line
        soon = after_margin(started[line["id"]], since, figures)
        assert (line["status"] in ("eligible", "close")) == (level in RULES and RULES[level][1](soon)), line
        assert bool(line["lacks"]) == (line["status"] in ("close", "not_yet")), line

    sheet = expect(200, "GET", f"/eligibility.csv?date={GRADING}", token=token)
    assert list(csv.DictReader(io.StringIO(sheet))) == [as_row(line) for line in lines]


def as_row(line):
    return {
        **{field: str(line[field]) for field in ("id", "name", "rank", "status", "since")},
        **{figure: str(value) for figure, value in line["figures"].items()},
        "suspended": "yes" if line["suspended"] else "no",
        "lacks": "; ".join(line["lacks"]),
        "last_failed": line["last_failed"] or "",
    }


def lines_by_id(token):
    return {line["id"]: line for line in json.loads(expect(200, "GET", f"/eligibility?date={GRADING}", token=token))["students"]}


def largest_grading(students, lines):
    """Has 300 results, the full records first. Each reason is as long in JSON as one can be."""
    def outcome(student):
        can_pass = not student["promotions"] and student["started"] < GRADING and not is_suspended(student, GRADING)
        return "passed" if can_pass and student["id"] % 3 else "failed"

    named = [student for student in students if student["id"] in lines][:300]
    return {"day": str(GRADING), "results": [{"student": s["id"], "outcome": outcome(s), "reason": "🥋" * 200} for s in named]}


def check_grading(students, token):
    before = lines_by_id(token)
    sent = largest_grading(students, before)
    path = f"/gradings/{json.loads(expect(201, 'POST', '/gradings', sent, token))['id']}"
    results = json.loads(expect(200, "GET", path, token=token))["results"]
    for given, result in zip(sent["results"], results, strict=True):
        line, passed = before[given["student"]], given["outcome"] == "passed"
        assert result == {
            **line, "rule": RULES.get(line["level"], [None])[0], "outcome": given["outcome"], "reason": given["reason"],
            "new_level": 20 if passed else None, "new_rank": "Yellow" if passed else None,
        }, result

    sheet = expect(200, "GET", path + "/results.csv", token=token)
    assert list(csv.DictReader(io.StringIO(sheet))) == [
        {**as_row(result), **{field: result[field] or "" for field in ("rule", "outcome", "new_rank", "reason")}}
        for result in results
    ]

    passed = {result["id"] for result in results if result["outcome"] == "passed"}
    [listed] = json.loads(expect(200, "GET", "/gradings", token=token))["items"]
    assert (listed["passed"], listed["failed"]) == (len(passed), len(results) - len(passed)), listed
    after = lines_by_id(token)
    assert {id for id in after if after[id]["level"] != before[id]["level"]} == passed
    just_promoted = {s["id"] for s in students if GRADING in dict(s["promotions"])}
    failed = {result["id"] for result in results} - passed
    assert {id for id in after if after[id]["last_failed"]} == failed - just_promoted

    expect(204, "DELETE", path, token=token)
    assert lines_by_id(token) == before


def check_racing_gradings(students, token):
    """Copies of a grading, in different orders, race each other and the classes that are being recorded."""
    ordinary = [student for student in students[FULL_RECORDS:] if student["started"] <= GRADING][:300]
    results = largest_grading(ordinary, {student["id"] for student in ordinary})["results"]
    copies = [{"day": str(GRADING), "results": random.Random(seed).sample(results, len(results))} for seed in range(4)]
    with ThreadPoolExecutor(8) as pool:
        gradings = [pool.submit(call, "POST", "/gradings", sent, token) for sent in copies]
        roll = [pool.submit(call, "POST", f"/students/{s['id']}/classes", {"day": str(GRADING), "starts_at": "07:00"}, token)
                for s in ordinary]
        replies = sorted(grading.result() for grading in gradings)
        assert [status for status, _ in replies] == [201, 409, 409, 409], replies
        assert all(text.count("already_graded") == len(results) for _, text in replies[1:])
        assert {taken.result()[0] for taken in roll} == {201}

        path = f"/gradings/{json.loads(replies[0][1])['id']}"
        assert sorted(pool.map(lambda _: call("DELETE", path, token=token)[0], range(3))) == [204, 404, 404]

    added = [json.loads(taken.result()[1])["id"] for taken in roll]
    run_sql(f"delete from attendance where id = any(array{added})")


def contents(id, token):
    record = json.loads(call("GET", f"/students/{id}", token=token)[1])
    return ([(row["day"], row["starts_at"]) for row in record["classes"]],
            sorted((row["first_day"], row["last_day"]) for row in record["suspensions"]))


def check_largest_merge(_students, token):
    """Fills an empty record from a full one, and then offers it all of that again."""
    full = make_student(random.Random(2), is_full=True)
    empty = {**full, "classes": [], "suspensions": []}
    extras = [{**empty, "classes": [(full["started"], 23)]}, {**empty, "suspensions": [(full["started"], None)]}]
    with visitors([empty, full, full, *extras]) as (kept, first_copy, second_copy, one_class, one_suspension):
        before = contents(first_copy, token)
        assert [len(rows) for rows in before] == [MAX_CLASSES, MAX_SUSPENSIONS]
        for duplicate in (first_copy, second_copy):
            expect(204, "POST", f"/students/{kept}/merge", {"duplicate": duplicate}, token)
            expect(404, "GET", f"/students/{duplicate}", token=token)
            assert contents(kept, token) == before
        for duplicate in (one_class, one_suspension):
            assert "record_full" in expect(409, "POST", f"/students/{kept}/merge", {"duplicate": duplicate}, token)
            assert contents(kept, token) == before and sum(map(len, contents(duplicate, token))) == 1


def check_racing_merges(_students, token):
    """Records are merged into each other while their classes are being recorded, and none is lost."""
    started = GRADING - timedelta(365)
    empty = {"born": started, "started": started, "classes": [], "suspensions": [], "promotions": []}
    with visitors([empty] * 10) as ids:
        rng = random.Random(3)
        classes = [(rng.choice(ids), "classes", {"day": str(started + timedelta(n)), "starts_at": "18:00"}) for n in range(300)]
        merges = [(kept, "merge", {"duplicate": duplicate}) for kept in ids for duplicate in ids if kept != duplicate]
        sent = classes[:50] + rng.sample(classes[50:] + merges, 250 + len(merges))
        with ThreadPoolExecutor(8) as pool:
            statuses = list(pool.map(lambda one: call("POST", f"/students/{one[0]}/{one[1]}", one[2], token)[0], sent))

        assert set(statuses) == {201, 204, 404} and statuses.count(204) == len(ids) - 1, statuses
        [left] = [id for id in ids if call("GET", f"/students/{id}", token=token)[0] == 200]
        recorded = sorted(body["day"] for (_, _, body), status in zip(sent, statuses) if status == 201)
        assert [day for day, _ in contents(left, token)[0]] == recorded


def check_long_rule(students, token):
    """A rule that lists as many values as fit mustn't swell the list until it's lost."""
    values = ",".join(str(classes) for classes in range(400, 897))
    with white_rule(f"classes in ({values})", token):
        for path in ("/eligibility", "/eligibility.csv"):
            size = len(expect(200, "GET", f"{path}?date={GRADING}", token=token))
            assert size < 300 * len(students), size


def check_birthdays(_students, token):
    """Under a limit at each age, every student who falls short is told what their next birthday changes."""
    rule = " or ".join(f"age = {age} and classes >= {30000 + age}" for age in range(4, 32))
    with white_rule(f"classes >= 30100 or ({rule})", token):
        lines = [line for line in lines_by_id(token).values() if line["level"] == 10]
    for line in lines:
        age, classes = line["figures"]["age"], line["figures"]["classes"]
        now, later = line["lacks"]
        assert f"(has {classes} of {30000 + age})" in now and f"of {30000 + age})" not in later, line
        assert later.startswith(f"from age {age + 1}: either "), line
    assert lines


def check_full_record(_students, token):
    full = make_student(random.Random(2), is_full=True)
    with visitors([full]) as [id]:
        path, day = f"/students/{id}", str(full["started"])
        record = json.loads(expect(200, "GET", path, token=token))
        extra = {"day": day, "starts_at": "23:00"}
        assert "record_full" in expect(409, "POST", path + "/classes", extra, token)
        assert "record_full" in expect(409, "POST", path + "/suspensions", {"first_day": day}, token)
        expect(204, "DELETE", f"{path}/classes/{record['classes'][0]['id']}", token=token)
        expect(201, "POST", path + "/classes", extra, token)
        expect(204, "DELETE", path, token=token)


CHECKS = {check.__name__: check for check in (
    check_list, check_grading, check_racing_gradings, check_long_rule, check_birthdays, check_full_record,
    check_largest_merge, check_racing_merges,
)}


def main():
    with running() as token:
        for level, name in [(10, "White"), (20, "Yellow"), (30, "Green")]:
            expect(200, "PUT", f"/ranks/{level}", {"name": name}, token)
        for level, (rule, _) in RULES.items():
            save_rule(level, rule, token)

        rng = random.Random(1)
        students = import_students([make_student(rng, is_full=n < FULL_RECORDS) for n in range(STUDENTS)])
        at_first = fingerprint()
        for name in sys.argv[1:] or CHECKS:
            print(name)
            CHECKS[name](students, token)
            assert fingerprint() == at_first, f"{name} left the school changed"


main()
