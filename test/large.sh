#!/bin/sh
# Puts half a million events and 200 prompts through each command.
set -eu

# Writes a browser's 250,000 events of 2026. 1% are showings, and 1% are dismissals.
write_history() {
  awk -v browser="$1" 'BEGIN {
    printf "{\"events\":["
    for (i = 0; i < 250000; i++) {
      prompt = "p" int(i / 100) % 200
      if (i % 100 == 0) what = "{\"shown\":{\"prompt\":\"" prompt "\",\"cost\":1}}"
      else if (i % 100 == 1) what = "{\"dismissed\":\"" prompt "\"}"
      else if (i % 10 == 2) what = "\"session\""
      else what = "{\"used\":\"feature" i % 1000 "\"}"
      printf "%s{\"at\":\"2026-%02d-%02dT00:00:00.%06dZ\",\"browser\":\"%s\",\"what\":%s}",
        i ? "," : "", i % 12 + 1, i % 28 + 1, i, browser, what
    }
    print "]}"
  }' > "$1.json"
}

write_history laptop
write_history phone
awk 'BEGIN {
  printf "{\"budget\":{\"points\":6000,\"window\":\"2y\"},\"quiet_after_error\":\"1d\",\"prompts\":["
  for (i = 0; i < 200; i++) {
    printf "%s{\"id\":\"p%d\",\"kind\":\"survey\",\"cost\":1,\"max_showings\":99}", i ? "," : "", i
  }
  print "]}"
}' > prompts.json

"$PROGRAM" merge laptop.json phone.json
cp laptop.json once.json
"$PROGRAM" merge laptop.json phone.json
cmp laptop.json once.json

"$PROGRAM" record laptop.json --browser laptop --at 2027-01-01T00:00:00Z opted-out prompt p7
"$PROGRAM" decide prompts.json laptop.json --at 2027-01-02T00:00:00Z > decided
"$PROGRAM" ask prompts.json laptop.json --browser laptop --at 2027-01-02T00:00:00Z > asked
cmp decided asked
test "$(grep -c 'backing off' decided)" = 199
grep -qx '  p7: the user chose never to see p7 again' decided
grep -qx 'tolerance: 1000 of 6000' decided

# Asking for every prompt, from the last to the first, is the same as not choosing.
only=$(seq -f '--only p%g' 199 -1 0)
"$PROGRAM" ask prompts.json laptop.json --browser laptop --at 2027-01-02T00:00:00Z $only > asked
cmp decided asked
"$PROGRAM" decide prompts.json laptop.json --at 2027-01-02T00:00:00Z --only p199 > last
grep -e '^wait' -e '^  p199:' -e '^tolerance' decided | cmp - last

# A second copy of every showing, with a kind, changes nothing.
sed 's/"cost":1}/"cost":1,"kind":"survey"}/g' laptop.json > copies.json
"$PROGRAM" merge copies.json laptop.json
test "$(grep -o '"shown"' copies.json | wc -l)" -eq 10000
"$PROGRAM" decide prompts.json copies.json --at 2027-01-02T00:00:00Z | cmp - decided

# Every prompt saves up. Each is backing off for far longer than a window, so none holds another.
sed 's/"cost":1,/"cost":1,"save_up":true,/g' prompts.json > saving.json
cp laptop.json before.json
"$PROGRAM" plan saving.json laptop.json --browser laptop --days 10 --at 2027-01-02T00:00:00Z > planned
test "$(grep -c 'backing off' planned)" = 199
test "$(tail -n 1 planned)" = '0 showings in 10 days'
cmp laptop.json before.json

# The longest plan. A new user is shown each prompt once, since each is then accepted.
echo '{"events":[]}' > new.json
"$PROGRAM" plan saving.json new.json --browser laptop --days 3650 --answer accepted > planned
test "$(tail -n 2 planned)" = 'day 200: p199
200 showings in 3650 days'

# Each prompt takes the whole budget, so all of the others keep their points from the last one.
sed 's/"points":6000/"points":1/' saving.json > keeping.json
"$PROGRAM" decide keeping.json new.json --only p199 > kept
seq -f '  p199: keeping points for p%g' 0 198 > expected
grep '^  ' kept | cmp - expected
