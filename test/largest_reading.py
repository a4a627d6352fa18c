#!/usr/bin/env python3
"""Runs the longest passage, with a year of daily hearings, through the built server. Half of them
are run-throughs. Then it tries to fill the server."""
import json
import time
import urllib.error

from built_app import call, join, running, setup_of, start

VERSES, WORDS, HEARINGS = 250, 16, 365


def sheet_of(verses, slipped_verses, words=(0,), occasion="separate"):
    slips = [dict(verse=str(v), word=word, kind="melody") for v in slipped_verses for word in words]
    marks = dict(verses=[str(verse) for verse in verses], slips=slips)
    entry = dict(marks=marks, occasion=occasion)
    return dict(marked_on=dict(revision=1, judges_melody=True), entry=entry)


def report(reading_id, verses, slipped_verses, occasion="separate"):
    call("reports/add", id=reading_id, sheet=sheet_of(verses, slipped_verses, occasion=occasion))


def run_through(reading_id):
    return call("run_throughs/start", id=reading_id, first_verse="1", last_verse=str(VERSES))


def check_year_of_hearings(reading_id):
    for day in range(HEARINGS):
        occasion = dict(run_through=run_through(reading_id)) if day % 2 else "separate"
        report(reading_id, range(1, VERSES + 1), [*range(1, 200, 10), 248, 250], occasion)

    began = time.monotonic()
    progress = call("progress/of", id=reading_id)
    print(f"Scoring took {time.monotonic() - began:.2f} s.")
    assert progress["hearing_count"] == HEARINGS
    assert progress["to_practice"] == dict(start=247, end=250)
    listed = call("run_throughs/list", id=reading_id)
    assert [len(row["reports"]) for row in listed] == [1] * (HEARINGS // 2)
    for before in [None, listed[-1]["id"]]:
        flagged = [int(slip["verse"]) for slip in flags_of(reading_id, before)]
        assert flagged == [*range(1, 200, 10), 248, 250]


def flags_of(reading_id, before=None):
    began = time.monotonic()
    slips = call("reminders/list", id=reading_id, before=before)["slips"]
    print(f"Finding {len(slips)} flags took {time.monotonic() - began:.2f} s.")
    return slips


def check_every_word_is_flagged():
    reading_id = start(HUGE_PASSAGE)
    call("reports/add", id=reading_id, sheet=HUGE_SHEET)
    assert flags_of(reading_id) == HUGE_SHEET["entry"]["marks"]["slips"]
    call("readings/delete", id=reading_id)


def check_every_word_is_respelled():
    """An edit sends the passage twice, so these words are about the longest that fit in one."""
    before, after = ["\n".join([" ".join([word * 16] * 80)] * VERSES) for word in ["ab-", "cd-"]]
    reading_id = start(before)
    report(reading_id, range(1, VERSES + 1), [1])
    was = call("readings/setup", id=reading_id)
    began = time.monotonic()
    call("readings/update", id=reading_id, change=dict(was=was, now=setup_of(after)))
    print(f"Respelling every word took {time.monotonic() - began:.2f} s.")
    call("readings/delete", id=reading_id)


def check_padded_report_is_refused(reading_id):
    """Matching each of these slips with its verse would hold up everyone else's saves."""
    try:
        report(reading_id, [1] * 150_000 + [2], [2] * 20_000)
    except urllib.error.HTTPError as refusal:
        assert json.load(refusal)["kind"] == "invalid"
    else:
        raise SystemExit("A padded report was accepted.")


HUGE_PASSAGE = "\n".join([" ".join(["a" * 60] * 80)] * VERSES)
HUGE_SHEET = sheet_of(range(1, VERSES + 1), range(1, VERSES + 1), range(80))


def grow_a_reading():
    reading_id = start("a")
    was = call("readings/setup", id=reading_id)
    call("readings/update", id=reading_id, change=dict(was=was, now=setup_of(HUGE_PASSAGE)))


def grow_a_report(reading_id):
    report(reading_id, [1], [])
    ids = dict(id=reading_id, report_id=call("reports/list", id=reading_id)[0]["id"])
    was = dict(entry=call("reports/one", **ids)["entry"])
    call("reports/correct", **ids, change=dict(was=was, now=HUGE_SHEET))


def check_is_stopped(save_a_megabyte):
    try:
        for _ in range(30):
            save_a_megabyte()
    except urllib.error.HTTPError as refusal:
        assert "no room left" in json.load(refusal)["message"]
    else:
        raise SystemExit("One account saved 30 MB.")


def check_nobody_fills_the_server():
    """Each of these is a way to add data. Each account starts with room, whatever the last did."""
    ways = dict(
        starter=lambda _: start(HUGE_PASSAGE),
        editor=lambda _: grow_a_reading(),
        reporter=lambda reading_id: call("reports/add", id=reading_id, sheet=HUGE_SHEET),
        corrector=grow_a_report,
        chanter=lambda reading_id: [run_through(reading_id) for _ in range(80)],
    )
    for name, save_a_megabyte in ways.items():
        join(name)
        reading_id = start(HUGE_PASSAGE)
        check_is_stopped(lambda: save_a_megabyte(reading_id))
        call("readings/delete", id=reading_id)
        start(HUGE_PASSAGE)


with running():
    join("tova")
    passage = "\n".join([" ".join(["בְּרֵאשִׁית"] * WORDS)] * VERSES)
    reading_id = start(passage)
    check_year_of_hearings(reading_id)
    check_padded_report_is_refused(reading_id)
    check_every_word_is_flagged()
    check_every_word_is_respelled()
    for _ in range(50):  # The same tutor still has room for a large class.
        start(passage)
    check_nobody_fills_the_server()
