#!/bin/sh
# Checks that a command runs under the built program, $PROGRAM, as it would without it.
set -eu

# Runs a command, saves what it prints in the files out and err, and checks its exit code.
expect_exit() {
  expected_code=$1
  shift
  code=0
  "$@" > out 2> err || code=$?
  if [ "$code" != "$expected_code" ]; then
    echo "$*: expected exit code $expected_code, but got $code: $(cat err)"
    exit 1
  fi
}

expect_text() {
  grep -qF -- "$2" "$1" || { echo "expected '$2' in $1, but got: $(cat "$1")"; exit 1; }
}

# The command isn't started, and the profiler prints just this message.
expect_refusal() {
  refusal_code=$1 message=$2
  shift 2
  expect_exit "$refusal_code" "$PROGRAM" run "$@"
  if [ -s out ] || [ "$(cat err)" != "waiting: $message" ]; then
    echo "$*: expected only '$message', but got: $(cat out err)"
    exit 1
  fi
}

# The output has to be the same with and without the profiler.
expect_same() {
  "$@" < in > expected 3< in
  expect_exit 0 "$PROGRAM" run "$@" < in 3< in
  cmp expected out || { echo "$*: expected $(cat expected), but got $(cat out)"; exit 1; }
}

"$PROGRAM" table | sed 's/^timer /disk /' > edited
expect_exit 0 "$PROGRAM" run -t edited -o profile sleep 0.5
expect_text profile '[disk]'
expect_text profile hrtimer_nanosleep
if grep -F '[timer]' profile; then exit 1; fi
test ! -s err

printf 'a\nb\n' > in
expect_same cat
expect_same sh -c 'cat <&3'
expect_same printf '[%s]' --help '' -- 'two words' "$(printf '\377')"
expect_same sh -c 'umask; ulimit -n; pwd; echo "$HOME"; ls /proc/self/fd'
expect_same grep -E '^Sig(Blk|Ign)' /proc/self/status
(trap '' HUP INT QUIT TERM USR1 ALRM 40; expect_same grep '^SigIgn' /proc/self/status)

expect_exit 7 "$PROGRAM" run sh -c 'echo oops >&2; exit 7'
expect_text err oops
expect_exit 137 "$PROGRAM" run sh -c 'cat; kill -KILL $$' < in
cmp in out
expect_text err Elapsed

expect_refusal 127 'no-such-program: command not found' no-such-program
expect_exit 126 "$PROGRAM" run ./in
echo 'echo sent' > plain
chmod +x plain
expect_refusal 126 './plain: not a program, or a script without #!' ./plain
expect_exit 2 "$PROGRAM" run --every 0s echo sent
test ! -s out
printf '# mine\ntimer nap\n\ndisk nap\n' > twice
expect_refusal 2 'twice: line 4: this routine is already listed' -t twice echo sent
expect_refusal 2 'the profile would be saved over the table' -t edited -o ./edited echo sent
