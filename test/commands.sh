#!/bin/sh
# Runs each command of the built program, $PROGRAM, with a real socket, pipes and signals.
set -eu

logsink() { "$PROGRAM" --socket sock "$@"; }
untimed() { sed 's/^[0-9][^ ]* //'; }

expect_text() {
  [ "$1" = "$2" ] || { printf 'expected:\n%s\nbut got:\n%s\n' "$2" "$1"; exit 1; }
}

"$PROGRAM" --socket sock serve --dir logs --limit 64K --share audit=16K > /dev/null 2>&1 &
daemon=$!
trap 'kill $daemon 2> /dev/null || true' EXIT

printf 'started\nerror\n\tat sell\n' | logsink send audit --wait 30s
expect_text "$(logsink read --position place | untimed)" "audit 1 | started
audit 2 | error
audit 2 + 	at sell"
expect_text "$(stat -c %a logs)" 700

# A real trace, from a file and not a pipe.
python3 -c 'import json; json.loads("")' 2> trace || true
logsink send python < trace
expect_text "$(logsink read python --position place | cut -d' ' -f3 | uniq)" 1
printf '%s\n' 'raise ValueError("first\nsecond")' > raises.py
python3 raises.py 2>&1 | logsink send message
expect_text "$(logsink read message --position place | untimed | tail -2)" "message 1 + ValueError: first
message 1 + second"

seq 10000 | logsink send noisy
set -- $(logsink status | grep noisy)
expect_text "$2" 10000
logsink read noisy --position place > out
expect_text "$(head -1 out)" "-- noisy: $4 records dropped (1 to $4)"
expect_text "$(grep -c ' | ' out)" "$3"
expect_text "$(logsink read audit | wc -l)" 3
test "$(cat logs/*/*.log | wc -c)" -le 65536

# With --raw, a notice goes to standard error, and no position moves past one that's lost.
status=0
logsink read noisy --raw --position raw > /dev/null 2> /dev/full || status=$?
expect_text $status 1
logsink read noisy --raw --position raw > out 2> err
expect_text "$(cat out)" "$(seq $(($4 + 1)) 10000)"
expect_text "$(cat err)" "-- noisy: $4 records dropped (1 to $4)"
logsink read python --raw | cmp - trace

# Input that can't be read is an error, and a reader that leaves early isn't.
if logsink send broken < logs 2> err; then echo "a folder was taken for input"; exit 1; fi
grep -q 'standard input' err
logsink read 2> err | head -1 > /dev/null
test ! -s err

kill -TERM $daemon
wait $daemon
trap - EXIT
if logsink status 2> err; then echo "the daemon is still there"; exit 1; fi

# A folder that's open to other users gets a warning, and is used as it is.
mkdir -m 755 open
mkdir open/a
"$PROGRAM" --socket sock serve --dir open --limit 1M > /dev/null 2> warned &
daemon=$!
trap 'kill $daemon 2> /dev/null || true' EXIT
echo one | logsink send a --wait 30s
expect_text "$(logsink read | untimed)" "a 1 | one"
kill -TERM $daemon
wait $daemon
trap - EXIT
grep -q '"open" should be private, but it.s open to other users' warned
expect_text "$(stat -c %a open)" 755
