#!/usr/bin/env python3
# Starts the built server on data that was saved by the last release with no plans. In it, Ann has
# two sweaters that are approved at 192 stitches, and Sif has started Mom's.
import json, urllib.error
from support.old_data import Person, server_on

CHEST_ONLY = dict(chest=96, looseness=8)
TAILORED = dict(CHEST_ONLY, tailoring=dict(upper_arm=32, wrist=17, sleeve_length=48, body_length=42))


def remeasure(customer, id, wearer, measurements):
    was = dict(wearer=wearer, pattern_id="fjoll", colorway="ash", measurements=CHEST_ONLY)
    customer.call("orders/change", id=id, edited=dict(was=was, now=dict(was, measurements=measurements)))


def check_old_commissions(ann, sif):
    moms, dads = [row["id"] for row in ann.call("sweaters/mine")]
    planning = [{"approved": 106.7}, {"gauged": 18}]
    for id, status, stage, entries in [(dads, "approved", None, 4), (moms, "knitting", "body", 5)]:
        for person in [ann, sif]:
            sweater = person.sweater(id)
            assert (sweater["status"], sweater.get("stage")) == (status, stage)
            assert sweater["approved"] == dict(repeats=24, stitches=192, around=106.7, side="above")
            assert sweater["approved"] in sweater["sizes"]
            assert sweater["design"]["measurements"] == CHEST_ONLY
            news = [entry["news"] for entry in person.call("journal/entries", id=id)]
            assert len(news) == entries and news[-4:-2] == planning and news[-1] == "ordered"

    remeasure(ann, dads, "Dad", TAILORED)
    sweater = ann.sweater(dads)
    assert (sweater["status"], sweater["lapse"]) == ("needs_approval", "measurements")
    plans = [fit["plan"] for fit in sweater["sizes"]]
    assert [(it["underarm"], it["sleeve"], it["yoke"]) for it in plans] == [(15, 66, 256), (15, 66, 264)]

    try:
        remeasure(ann, moms, "Mom", TAILORED)
        raise AssertionError("a started sweater was changed")
    except urllib.error.HTTPError as refusal:
        assert json.load(refusal)["message"] == "Knitting has started, so nothing can be changed now."

    for _ in range(4):
        sif.call("knitting/move_on", seen=sif.sweater(moms)["version"])
    assert ann.sweater(moms)["status"] == "finished"


with server_on("before_plans.tar.gz"):
    check_old_commissions(Person("ann"), Person("sif"))
