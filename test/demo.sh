#!/bin/bash
# Plays the demo against the built server, and checks what it refuses to start with.
# The test runner sets PROGRAM and PORT.
set -e
demo=$(dirname "$(readlink -f "$0")")/../demo
local_ports=(--controllers "127.0.0.1:$PORT" --staff "127.0.0.1:$((PORT + 1))")

# Exits with an error unless the server ends with code 2, and its log has the text $1.
expect_refusal() {
  code=0
  timeout 20 "$PROGRAM" "${@:2}" 2> refusal.txt || code=$?
  [ $code = 2 ] && grep -q "$1" refusal.txt || { echo "expected $1, got $code"; cat refusal.txt; exit 1; }
}

echo '{"belts": []}' > empty.json
expect_refusal 'invalid layout' --layout empty.json "${local_ports[@]}"
expect_refusal REPORT_KEY --layout "$demo/layout.json" --controllers 192.0.2.1:1 --staff 127.0.0.1:1
expect_refusal STAFF_TOKENS --layout "$demo/layout.json" --controllers 127.0.0.1:1 --staff 192.0.2.1:1

"$PROGRAM" --layout "$demo/layout.json" "${local_ports[@]}" > ready.txt &
pid=$!
trap 'kill "$pid" 2> /dev/null || true' EXIT
for _ in $(seq 200); do [ -s ready.txt ] || sleep 0.1; done

python3 "$demo/shift.py" "$PORT" $((PORT + 1)) > answers.txt
while read -r row; do
  grep -q "^$row" answers.txt || { echo "missing: $row"; cat answers.txt; exit 1; }
done << 'ROWS'
entered=9 in_transit=0 delivered=8 lost=1 uncertain_in_transit=0 uncertain_delivered=0
lost place=main-2 last_beam=main-1 bags=1
bunched place=west-2 bags=2
stretched place=main-1 bags=1
east slipping from=east-1 to=east-2 percent=4.0
1 ended blocked place=main-1
ROWS

kill "$pid"
wait "$pid"
