#!/bin/sh
# Runs drills with the built program, $PROGRAM, and real controller processes.
set -eu

cat > pair.json <<'JSON'
{"sources": ["a", "b"], "segments": ["a1", "a2", "b1"], "switches": [
  {"name": "a-breaker", "from": "a", "to": "a1", "controller": "A", "position": "closed"},
  {"name": "a1-a2", "from": "a1", "to": "a2", "controller": "A", "position": "closed"},
  {"name": "b-breaker", "from": "b", "to": "b1", "controller": "-B side", "position": "closed"},
  {"name": "tie", "from": "b1", "to": "a2", "controller": "-B side", "position": "open"}
]}
JSON

# Runs a drill with a fault on a1, saves what it prints in `out`, and checks its exit code.
drill() {
  expected_code=$1
  shift
  code=0
  "$PROGRAM" run pair.json --fault a1 "$@" > out 2>&1 || code=$?
  [ "$code" = "$expected_code" ] || { echo "$*: exit code $code: $(cat out)"; exit 1; }
}

expect_text() {
  grep -qF -- "$1" out || { echo "expected '$1', but got: $(cat out)"; exit 1; }
}

drill 0 --timeout 60s
expect_text "-B side acknowledges: close tie"

drill 1 --timeout 60s --stuck a1-a2
expect_text "a2: not known to be isolated from the fault"

drill 0 --timeout 1s --grace 60s --late a1-a2
expect_text "A reports again"

drill 1 --timeout 200ms --grace 0s --silent a1-a2
expect_text "A TIMED OUT"

drill 1 --timeout 60s --crash tie
expect_text "-B side EXITED without answering"

drill 0 --timeout 60s --crew a2
expect_text "A acknowledges: open a1-a2"
expect_text "a2: crew at work"

drill 2 --crew b1
expect_text "--crew: b1 still has power"

drill 2 --timeout 0s
expect_text "must be more than 0s"
