#!/usr/bin/env python3
"""Checks that an editor can be shut out or demoted however many invitations they've sent. The gate
tries a few batches' worth. More than one change could ever end take some minutes:

    stet build && PROGRAM=tmp/main INVITATIONS=300000 test/many_invitations.py"""
import os
from concurrent.futures import ThreadPoolExecutor
from board import Server, log_in

INVITATIONS = int(os.environ.get("INVITATIONS", 3_500))
NO_ACCESS, DEMOTED = {"role": "editor", "has_access": False}, {"role": "reporter", "has_access": True}

for loss, status_afterward in [(NO_ACCESS, 401), (DEMOTED, 403)]:
    with Server() as server, ThreadPoolExecutor(16) as pool:
        chief = log_in("chief")
        eve_path = server.hire(chief, "eve", "editor")
        server.hire(chief, "ed", "editor")
        eve, ed = log_in("eve"), log_in("ed")
        list(pool.map(lambda i: eve.invite(f"x{i}", "editor"), range(INVITATIONS)))

        # Someone who has access can be invited again, and someone who is shut out can't.
        sample = [f"x{i}" for i in range(0, INVITATIONS, INVITATIONS // 3_500)]
        ed.call("PUT", eve_path, loss, 403)
        chief.call("PUT", eve_path, dict(loss, was_role="reporter"), 409)
        list(pool.map(lambda name: chief.invite(name, "editor"), sample))
        chief.call("PUT", eve_path, loss)
        list(pool.map(lambda name: chief.invite(name, "editor", 409), sample))
        eve.invite("y", "editor", status_afterward)
