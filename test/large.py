#!/usr/bin/env python3
# Runs each command on a book far larger than a real class's year: 40 students, 1,000 poems of three
# drafts each, 9,000 critiques with replies, and 1,000 turns. Then it adds 4,000 absences, and
# 3,000 extensions.
import datetime
import json
import os
import subprocess
import time

STUDENTS, POEMS, DAY = 40, 1000, "2020-09-01"


def name(number):
    return f"Student {number % STUDENTS}"


def writing(text, on=DAY):
    return {"text": text, "on": on}


def entries():
    for student in range(STUDENTS):
        yield {"kind": "student", "name": name(student)}
    for poem in range(1, POEMS + 1):
        for number in (1, 2, 3):
            draft = writing(f"Poem {poem}, draft {number}\n" + "The sea goes out again.\n" * 20)
            if number == 1:
                yield {"kind": "poem", "author": name(poem), "title": "Untitled", "draft": draft}
            else:
                yield {"kind": "draft", "poem": poem, "draft": draft}
            for seat in (1, 2, 3):
                critique = 3 * (number - 1) + seat
                yield {
                    "kind": "critique",
                    "draft": {"poem": poem, "number": number},
                    "by": name(poem + critique),
                    "comment": writing("The second stanza could be shorter."),
                }
                yield {"kind": "reply", "poem": poem, "critique": critique, "reply": writing("Yes.")}
    for poem in range(1, POEMS + 1):
        yield {"kind": "turn", "poem": poem, "reviewers": [name(poem + 1)], "on": DAY, "due": DAY}


def run(*arguments, text=""):
    start = time.monotonic()
    command = [os.environ["PROGRAM"], *arguments]
    output = subprocess.run(command, input=text, stdout=subprocess.PIPE, text=True, check=True, timeout=30)
    print(f"{arguments[0]}: {time.monotonic() - start:.2f} s")
    return output.stdout


with open("workshop.json", "w") as book:
    json.dump({"first_rules": {"pair_limit": 100}, "entries": list(entries())}, book)

# Each student wrote 225 critiques, and missed the deadline of 25 turns, which were all returned.
rows = run("standing").splitlines()[1:]
assert [row.split()[2:6] for row in rows] == [["225", "25/2", "25/3", "25"]] * STUDENTS, rows
assert "175 to spend" in run("standing", name(0), "--on", DAY)
assert len(run("owed", "--on", DAY).splitlines()) == POEMS
assert run("show", "1000").count("a revision") == 2
assert "100 credits" in run("rules")
assert "Enrolled Ana" in run("enroll", "Ana")
assert "poem 1001" in run("poem", "Ana", "New", "-", text="one")
assert "earns a credit" in run("critique", "1001", "--draft", "1", "--by", name(0), "Good")
assert "Logged the reply" in run("reply", "1001", "--critique", "1", "Thanks")
assert "counts as a revision" in run("revise", "1001", "-", text="two")
assert "Opened a turn" in run("turn", "1", "Ana", "--due", "9999-12-31")
assert "Took back a turn" in run("undo")
assert "earns a credit" in run("critique", "1", "--draft", "3", "--by", "Ana", "-", text="Good.\n" * 100_000)

# None of the entries needs an older book's excuses.
with open("workshop.json") as book:
    saved = json.load(book)
with open("workshop.json", "w") as book:
    json.dump({**saved, "older_entries": 0}, book)
assert len(run("standing").splitlines()) == STUDENTS + 2

# Every student is away on the deadline, and on 99 other days.
days = [str(datetime.date.fromisoformat(DAY) + datetime.timedelta(2 * n)) for n in range(100)]
absences = [{"kind": "away", "student": name(n), "on": on, "until": on} for on in days for n in range(STUDENTS)]
with open("workshop.json", "w") as book:
    json.dump({**saved, "older_entries": 0, "entries": saved["entries"] + absences}, book)
assert [row.split()[5] for row in run("standing").splitlines()[1:-1]] == ["0"] * STUDENTS
assert run("owed", "--on", DAY).count("(away)") == POEMS
assert "Student 1 was away" in run("show", "1000")
everyone = [name(n) for n in range(STUDENTS)]
assert run("away", *everyone, "--until", "9999-12-31").count("as away") == STUDENTS
assert run("back", *everyone[1:]).count("as back") == STUDENTS - 1

# Student 2 wrote it, and Student 0 is still away.
picked = run("turn", "2", "--pick", "1000", "--due", "9999-12-31").split(" from ")[1]
assert sorted(picked.strip(".\n").split(", ")) == sorted([name(1), *everyone[3:], "Ana", "the teacher"])
assert "Took back a turn" in run("undo")

# Now everyone needs a turn that they can't pay for. Ana's latest draft has no critiques, so it's
# offered until it's level with the others' three. Poem 1 has had a fourth.
run("rules", "--turn-price", "1000", "--turns", "1000", "--poems", "1")
tasks = [row[row.index("Critique"):] for row in run("standing").splitlines()[2:]]
assert [int(task.split()[5]) for task in tasks] == [1001] * 3 + list(range(2, 39)), tasks
assert run("standing", "Ana").endswith(f"Next: {tasks[-1]}\n")

# Every turn is extended three times, the last time to a day when nobody is away.
dues = [days[1], days[2], "2020-09-06"]
extensions = [{"kind": "extension", "poem": n + 1, "on": due, "due": due} for due in dues for n in range(POEMS)]
with open("workshop.json", "w") as book:
    json.dump({**saved, "older_entries": 0, "entries": saved["entries"] + absences + extensions}, book)
assert [row.split()[5] for row in run("standing").splitlines()[1:-1]] == ["25"] * STUDENTS
assert run("owed", "--on", dues[-1]).count(dues[-1]) == POEMS
assert "to 9999-12-31" in run("extend", "1000", "--due", "9999-12-31")
assert f"due 9999-12-31 (extended from {DAY})" in run("show", "1000")
assert "Took back an extension" in run("undo")


# Everyone reaches a limit of one credit from each classmate, and takes 25 turns in advance. Each
# turn's reviewer critiques a later draft. Then the limit is raised, and the turns are extended.
def in_advance():
    def critique(poem, number, by, on):
        return {"kind": "critique", "draft": {"poem": poem, "number": number}, "by": by, "comment": writing("Hm.", on)}

    yield from (entry for entry in entries() if entry["kind"] != "turn")
    for poem in range(1, STUDENTS + 1):
        yield from (critique(poem, 3, name(poem + seat), DAY) for seat in range(1, STUDENTS))
    for poem in range(1, POEMS + 1):
        yield {"kind": "turn", "poem": poem, "reviewers": [name(poem + 10)], "on": days[1], "due": days[1]}
        yield {"kind": "draft", "poem": poem, "draft": writing(f"Poem {poem}, draft 4", days[1])}
        yield critique(poem, 4, name(poem + 10), days[1])
    yield {"kind": "rules", "turn_price": 100, "pair_limit": 100}
    yield from extensions[-POEMS:]


# It also has two students whose names now match.
doubled = [{"kind": "student", "name": spelling} for spelling in ("Aydın", "AYDIN")]
with open("workshop.json", "w") as book:
    rules = {"turn_price": 100, "pair_limit": 1}
    json.dump({"first_rules": rules, "older_entries": 0, "entries": [*in_advance(), *doubled]}, book)
assert [row.split()[2:6] for row in run("standing").splitlines()[1:-2]] == [["39", "25/2", "25/3", "0"]] * STUDENTS
assert "returned, as Student 10 critiqued a later draft" in run("show", "1000")
assert "to 9999-12-31" in run("extend", "1000", "--due", "9999-12-31")
report = run("standing", "\ufeffSTUDENT 0")
assert "portfolio finished" in report and "61 owed" in report and report.endswith(" for credit.\n"), report
