#!/usr/bin/env python3
"""Profiles waits on each sort of target, on the real kernel, with the built program, $PROGRAM."""
import json
import sys

import target_job
from profiling import WITHOUT_ROOT, by_kind, check_all, profile


def has_ipv6():
    try:
        target_job.server("::1")
        return True
    except OSError:
        return False


def check(case, options):
    """Nearly all of the sleep has its kind and target, and no other target is named at all."""
    note = f"{case} {len(options)}.json"
    text, _ = profile(*options, sys.executable, "-S", target_job.__file__, case, note, wrapper=WITHOUT_ROOT)
    with open(note) as expected:
        kind, target = json.load(expected)
    target = target if options else None
    shares = by_kind(text)
    asleep = 100 - shares.get(("[running]", None), 0)
    named = {key for key in shares if key[1] not in (None, "(not identified)")}
    is_right = (
        shares.get((kind, target), 0) > 0.75 * asleep
        and {key for key in named if key[0] != "[disk]"} == ({(kind, target)} if target else set())
        and (kind == "[network]" or "[network]" not in text)
    )
    return "" if is_right else f"{case} {options}, expected {kind} {target}:\n{text}\n"


cases = [
    (case, options)
    for case in target_job.CASES if has_ipv6() or "IPv6" not in case
    for options in [[], ["--targets"]]
]
check_all(check, cases, at_once=6)
