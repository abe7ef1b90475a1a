#!/bin/sh
# Runs README.md's walk-through on the built program, and then many runs at once.
set -eu

examples=$(dirname "$0")/../examples
catalog=$examples/prompts.json
cp "$examples/laptop.json" history.json

{
  "$PROGRAM" decide "$catalog" history.json --at 2027-01-16T09:00:00Z
  "$PROGRAM" merge history.json "$examples/phone.json"
  "$PROGRAM" decide "$catalog" history.json --at 2027-01-16T09:00:00Z
  "$PROGRAM" ask "$catalog" history.json --browser laptop --at 2027-01-20T09:00:00Z
  "$PROGRAM" record history.json --browser laptop --at 2027-01-20T09:01:00Z dismissed rate-us
  "$PROGRAM" decide "$catalog" history.json --at 2027-02-10T09:00:00Z
  "$PROGRAM" decide "$examples/saving.json" "$examples/laptop.json" --at 2027-01-10T09:00:00Z
  "$PROGRAM" decide "$catalog" "$examples/laptop.json" --only release-survey --only rate-us \
    --at 2027-01-16T09:00:00Z
  "$PROGRAM" decide "$examples/saving.json" "$examples/laptop.json" --only tags --only sync \
    --at 2027-01-10T09:00:00Z
  "$PROGRAM" decide "$examples/saving.json" "$examples/laptop.json" --only tags \
    --at 2027-01-15T09:00:00Z
  "$PROGRAM" plan "$examples/saving.json" "$examples/new-user.json" --browser laptop --days 15 \
    --at 2027-01-01T09:00:00Z
} > out

diff - out <<'END'
show tags-tip
tolerance: 8 of 10
wait
  tags-tip: the user has already discovered tags
  rate-us: quiet after an error until 2027-01-18T18:30:00.000Z
  release-survey: the user chose never to see a survey prompt
tolerance: 8 of 10
show rate-us
tolerance: 2 of 10
wait
  tags-tip: the user has already discovered tags
  rate-us: backing off until 2027-02-19T09:01:00.000Z, after 1 dismissal
  rate-us: over budget until 2027-02-19T09:00:00.000Z: it costs 6, and the tolerance is 2
  release-survey: the user chose never to see a survey prompt
tolerance: 2 of 10
wait
  rate: not earned: the user is too new until 2027-01-15T09:00:00.000Z
  poll: not earned: 2 of 20 sessions
  poll: saving up for rate until 2027-01-15T09:00:00.000Z
  tags: saving up for rate until 2027-01-15T09:00:00.000Z
  sync: not earned: 2 of 3 sessions
  sync: saving up for rate until 2027-01-15T09:00:00.000Z
tolerance: 8 of 10
show rate-us
tolerance: 8 of 10
wait
  tags: saving up for rate until 2027-01-15T09:00:00.000Z
  sync: not earned: 2 of 3 sessions
  sync: saving up for rate until 2027-01-15T09:00:00.000Z
tolerance: 8 of 10
wait
  tags: keeping points for rate
tolerance: 8 of 10
day 2: tags
day 15: rate
never shown
  poll: not earned: 15 of 20 sessions
  sync: passed over for rate
2 showings in 15 days
END

# Twenty tabs record and ask at once. No event is lost, and only one of them gets a prompt.
cp "$examples/laptop.json" busy.json
for tab in $(seq 20); do
  "$PROGRAM" record busy.json --browser "tab$tab" used search &
  "$PROGRAM" ask "$catalog" busy.json --browser "tab$tab" --at 2027-01-16T09:00:00Z > "tab$tab" &
done
wait
test "$(cat tab* | grep -c '^show')" = 1
test "$(cat tab* | grep -c '^wait')" = 19
test "$(grep -o '"search"' busy.json | wc -l)" -eq 20
