#!/bin/sh
# Runs the built program, $PROGRAM, in an empty folder.
set -e

example=$(dirname "$0")/../example

# The example in README.md.
"$PROGRAM" --shapes "$example/shapes" --out untangled --finish "$example" gateway.log
cat > expected <<'END'
{"shape":"refund","text":"REFUND gw2 #7 order=00c0ffee cents=300\n","sources":[{"file":1,"offset":38,"length":39}]}
{"shape":"pay","text":"PAY gw1 #41 len=8 cents=1250 memo=two teas end=gw1#41\n","sources":[{"file":1,"offset":0,"length":38},{"file":2,"offset":0,"length":16}]}
END
diff expected untangled/messages.jsonl
[ "$(grep -c '"reason":"ambiguous"' untangled/scraps.jsonl)" = 3 ]
[ "$(stat -c %a untangled)" = 700 ]

# Its loop for archiving, just as it's shown.
mkdir tmp
mv untangled tmp
sed -n '/^    mkdir -p tmp.archive$/,/^    done$/p' "$example/../README.md" | sh -e
diff expected tmp/archive/messages-*.jsonl
[ -s tmp/archive/scraps-*.jsonl ]

# 200,000 messages, of which a tenth are torn, and then 20 MB with no newline.
mkdir logs
awk 'BEGIN {
  for (n = 0; n < 100000; n++) {
    torn = n % 5 == 0
    printf "PAY a #%d len=4 cents=%d memo=re", n, n * 7
    if (!torn) printf "nt end=a#%d\n", n
    printf "REFUND b #%d order=%08x cents=1\n", n, n
    if (torn) printf "nt end=a#%d\n", n
  }
}' > logs/log
head -c 20000000 /dev/zero | tr '\0' x >> logs/log
"$PROGRAM" --shapes "$example/shapes" --out large --finish logs log
[ "$(wc -l < large/messages.jsonl)" = 200000 ]
[ "$(wc -l < large/scraps.jsonl)" = 20 ]

# A writer dies where any later line could have given it digits, and more than a window follows.
awk 'BEGIN {
  printf "REFUND a #1 order=00000000 cents="
  for (n = 0; n < 30000; n++) printf "REFUND b #%d order=%08x cents=%d\n", n, n, n * 7
}' > logs/dead
"$PROGRAM" --shapes "$example/shapes" --out dead --finish logs dead
[ "$(wc -l < dead/messages.jsonl)" = 30000 ]
[ "$(wc -l < dead/scraps.jsonl)" = 1 ]

# Three writers die while another is torn now and then, and the follower is restarted while it waits.
awk 'BEGIN {
  for (n = 0; n < 30000; n++) {
    if (n % 10000 == 1) printf "REFUND dead%d #1 order=00000000 ", n
    if (n % 100 == 50) printf "REFUND a #%d order=%08x ", n / 100, n
    printf "REFUND b #%d order=%08x cents=%d\n", n, n, n * 7
    if (n % 100 == 50) printf "cents=5\n"
  }
}' > whole_log
head -c 600000 whole_log > logs/deaths
"$PROGRAM" --shapes "$example/shapes" --out restarted --once logs deaths
tail -c +600001 whole_log >> logs/deaths
"$PROGRAM" --shapes "$example/shapes" --out restarted --finish logs deaths
"$PROGRAM" --shapes "$example/shapes" --out deaths --finish logs deaths
[ "$(wc -l < deaths/messages.jsonl)" = 29700 ]
cmp deaths/messages.jsonl restarted/messages.jsonl
cmp deaths/scraps.jsonl restarted/scraps.jsonl

# The same log, with other shapes from the middle on, or after a run that finished there.
{ cat "$example/shapes"; echo 'ping PING'; } > more_shapes
for first_run in once finish; do
  head -c 600000 whole_log > logs/$first_run
  "$PROGRAM" --shapes "$example/shapes" --out $first_run --$first_run logs $first_run
  tail -c +600001 whole_log >> logs/$first_run
  "$PROGRAM" --shapes more_shapes --out $first_run --finish logs $first_run
done
[ "$(wc -l < once/messages.jsonl)" = 29700 ]
[ "$(wc -l < finish/messages.jsonl)" = 29699 ]  # One line was only half written.

# Every line of a clean log ends in what could be a time, so a whole window of them is waiting.
echo 'pay {digits:4} {writer} #{seq} {digits} {word}' > timed_shapes
awk 'BEGIN {
  for (n = 0; n < 100000; n++) printf "%04d gw%d #%d %d EUR\n", n % 2400, n % 3, n / 3, n * 7919
}' > logs/timed
timeout 60 "$PROGRAM" --shapes timed_shapes --out timed --finish logs timed
sed 's/.*"text":"\(.*\)\\n",.*/\1/' timed/messages.jsonl | sort > timed_texts
sort logs/timed | cmp - timed_texts
