#!/bin/sh
# Profiles a job with thousands of threads and hundreds of processes, with the built program.
set -eu

"$PROGRAM" run -o profile python3 -S -c '
import subprocess, threading, time
threading.stack_size(1 << 16)
for _ in range(2000):
    threading.Thread(target=threading.Event().wait, daemon=True).start()
for child in [subprocess.Popen(["sleep", "20"]) for _ in range(200)]:
    child.wait()
'
cat profile
grep -q 'spare threads: [0-9,]* lock)' profile
awk '/^By kind/ { getline; is_right = $3 == "[timer]" && $1 + 0 > 75 } END { exit !is_right }' profile

# Each of 300 nested shells reads the next one's output.
echo 'if [ "$1" = 0 ]; then sleep 8; else x=$(sh nested $(($1 - 1))); fi' > nested
"$PROGRAM" run -o profile sh nested 300
cat profile
awk '/^By kind/ { getline; is_right = $3 == "[timer]" && $1 + 0 > 70 } END { exit !is_right }' profile

# Each of 400 threads sleeps on a connection of its own, and the main thread polls them all.
"$PROGRAM" run --targets -o profile python3 -S -c '
import select, socket, threading
threading.stack_size(1 << 16)
server, polled = socket.create_server(("127.0.0.1", 0), backlog=400), select.poll()
for _ in range(400):
    line = socket.create_connection(server.getsockname())
    polled.register(line, select.POLLIN)
    threading.Thread(target=line.recv, args=(1,), daemon=True).start()
polled.poll(8000)
'
cat profile
grep -q '400 spare threads: 400 network)' profile
awk '/^By kind/ { getline; getline; is_right = $4 ~ /^127.0.0.1:/ && $1 + 0 > 70 } END { exit !is_right }' profile
