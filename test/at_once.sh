#!/bin/sh
# Twenty tabs record and ask at once. No event is lost, and only one of them gets a prompt.
set -eu

examples=$(dirname "$0")/../examples
catalog=$examples/prompts.json
cp "$examples/laptop.json" busy.json
for tab in $(seq 20); do
  "$PROGRAM" record busy.json --browser "tab$tab" used search &
  "$PROGRAM" ask "$catalog" busy.json --browser "tab$tab" --at 2027-01-16T09:00:00Z > "tab$tab" &
done
wait
test "$(cat tab* | grep -c '^show')" = 1
test "$(cat tab* | grep -c '^wait')" = 19
test "$(grep -o '"search"' busy.json | wc -l)" -eq 20
