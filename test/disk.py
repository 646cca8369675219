#!/usr/bin/env python3
"""Profiles jobs that wait for a real disk, with the built program, $PROGRAM."""
import os
import re
import subprocess
import sys

from profiling import by_kind, profile, python

file_system = subprocess.check_output(["stat", "-f", "-c", "%T", "."], text=True).strip()
if file_system not in ["ext2/ext3", "xfs", "btrfs"]:
    with open(os.environ["SKIP_FILE"], "w") as reason:
        reason.write(f"this folder is on {file_system}, which may never wait for a disk")
    sys.exit()

SYNCED_WRITES = ("os.O_CREAT", "os.pwritev(file, [page], turn % 1000 * 4096); os.fsync(file)")
DIRECT_READS = ("os.O_DIRECT", "os.preadv(file, [page], 0)")

for flag, work in [SYNCED_WRITES, DIRECT_READS]:
    text, shares = profile("--every", "2ms", *python(f"""
import mmap, os
file, page = os.open("data", os.O_RDWR | {flag}), mmap.mmap(-1, 4096)
turn, end = 0, time.monotonic() + 2
while time.monotonic() < end:
    {work}
    turn += 1
"""))

    # This job only sleeps for its disk. How long it runs depends on the machine, and on a busy
    # processor the kernel gives no name for a sleep that has just begun, so both are left out.
    nameless = sum(float(share) for share in re.findall(r"([\d.]+)% .*\(name hidden\)", text))
    named = 100 - shares.get("job/[running]", 0) - nameless
    assert shares.get("job/[disk]", 0) >= 0.75 * named > 0, text
    assert not any(kind in text for kind in ["[timer]", "[pipe]", "[child]"]), text

# Two files take turns at one descriptor's number, and only the first is ever waited for.
text, _ = profile("--targets", "--every", "2ms", *python("""
import os
block, end = bytes(1 << 22), time.monotonic() + 3
while time.monotonic() < end:
    with open("synced", "r+b" if os.path.exists("synced") else "wb", buffering=0) as file:
        file.write(block); os.fsync(file)
    with open("/etc/passwd"): time.sleep(0.001)
"""))
shares = by_kind(text)

# The faster the disk, the more of its waits are over before they're identified.
assert shares.get(("[disk]", os.path.realpath("synced")), 0) >= 0.4 * shares["[disk]", None], text
assert "passwd" not in text, text
