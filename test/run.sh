#!/bin/sh
# Runs README.md's walk-through on the built program, and then many runs at once.
set -eu

examples=$(dirname "$0")/../examples
catalog=$examples/prompts.json
cp "$examples/laptop.json" history.json

{
  "$PROGRAM" decide "$catalog" history.json --at 2027-01-16T09:00:00Z
  "$PROGRAM" merge history.json "$examples/phone.json"
  "$PROGRAM" decide "$catalog" history.json --at 2027-01-16T09:00:00Z
  "$PROGRAM" ask "$catalog" history.json --browser laptop --at 2027-01-20T09:00:00Z
  "$PROGRAM" record history.json --browser laptop --at 2027-01-20T09:01:00Z dismissed rate-us
  "$PROGRAM" decide "$catalog" history.json --at 2027-02-10T09:00:00Z
} > out

diff - out <<'END'
show tags-tip
tolerance: 8 of 10
wait
  tags-tip: the user has already discovered tags
  rate-us: quiet after an error until 2027-01-18T18:30:00.000Z
  release-survey: the user chose never to see a survey prompt
tolerance: 8 of 10
show rate-us
tolerance: 2 of 10
wait
  tags-tip: the user has already discovered tags
  rate-us: backing off until 2027-02-19T09:01:00.000Z, after 1 dismissal
  rate-us: over budget until 2027-02-19T09:00:00.000Z: it costs 6, and the tolerance is 2
  release-survey: the user chose never to see a survey prompt
tolerance: 2 of 10
END

# Twenty tabs record and ask at once. No event is lost, and only one of them gets a prompt.
cp "$examples/laptop.json" busy.json
for tab in $(seq 20); do
  "$PROGRAM" record busy.json --browser "tab$tab" used search &
  "$PROGRAM" ask "$catalog" busy.json --browser "tab$tab" --at 2027-01-16T09:00:00Z > "tab$tab" &
done
wait
test "$(cat tab* | grep -c '^show')" = 1
test "$(cat tab* | grep -c '^wait')" = 19
test "$(grep -o '"search"' busy.json | wc -l)" -eq 20
