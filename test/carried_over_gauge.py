#!/usr/bin/env python3
# Starts the built server on data that was saved by the last release that kept a gauge through a
# change of pattern. In it, Sif entered 18 on Dad's Fjöll, and Ann changed that to Alda and approved
# 186 stitches.
from support.old_data import Person, server_on

with server_on("carried_over_gauge.tar.gz"):
    ann, sif = Person("ann"), Person("sif")
    [dads] = [row["id"] for row in ann.call("sweaters/mine")]
    approved = dict(repeats=31, stitches=186, around=103.3, side="below")
    for person in [ann, sif]:
        sweater = person.sweater(dads)
        assert (sweater["status"], sweater["design"]["pattern"]["name"]) == ("approved", "Alda")
        assert (sweater["gauge"], sweater["approved"]) == (18, approved)

    sif.call("knitting/move_on", seen=sif.sweater(dads)["version"])
    sweater = ann.sweater(dads)
    assert (sweater["status"], sweater["gauge"], sweater["approved"]) == ("knitting", 18, approved)
