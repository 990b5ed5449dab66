#!/bin/sh
# Runs the built program, $PROGRAM, with real processes that overlap and with large input.
set -eu

same() {
  [ "$1" = "$2" ] || { echo "expected '$2', but got '$1'"; exit 1; }
}

# Twenty copies of one request arrive at once. Read twice, its digit would answer both exercises.
printf '# Quiz\n## a\nFirst?\n- yes\n## b\nSecond?\n- yes\n' > quiz.md
for text in '' 1; do "$PROGRAM" reply quiz.md --session race --text "$text" > /dev/null; done
for copy in $(seq 20); do "$PROGRAM" reply quiz.md --session race --text '1*1' > "out$copy" & done
wait
printf 'CON Q2/2\nSecond?\n1: yes\n00:Back' > expected
for copy in $(seq 20); do cmp expected "out$copy"; done
same "$("$PROGRAM" record --session race | grep -c chose)" 2  # one answer, and one line of history

# A lesson of 5,000 exercises, whose first has an indented line of a megabyte.
awk 'BEGIN {
  printf "# Large\n## wide\n    "
  for (i = 0; i < 100000; i++) printf "x[%05d] + ", i
  print "0"
  for (i = 1; i < 5000; i++) printf "## e%d\n```\nif a:\n    b()\n```\n- one\n- two\n", i
}' > large.md
"$PROGRAM" screens large.md > screens
same "$(LC_ALL=C awk '/^--- / { size = -1; next } { size += length($0) + 1; if (size > 160) over++ }
  END { print over + 0 }' screens)" 0
same "$(grep 'x\[' screens | grep -vc '^    [x.]')" 0
same "$(grep -o 'x\[[0-9]*\]' screens | wc -l)" 100000
for text in '' 1 '1*0'; do "$PROGRAM" reply large.md --session large --text "$text" > out; done
same "$(sed -n 1p out)" 'CON Q1/5000'
same "$(sed -n 2p out | cut -c 1-6)" '    ..'

# An answer of 100,000 asterisks, which is near the most that one argument can hold.
printf '# Stars\n## a\nType.\n' > stars.md
stars=$(head -c 100000 /dev/zero | tr '\0' '*')
for text in '' 1 "1*$stars" "1*$stars*1"; do
  "$PROGRAM" reply stars.md --session stars --text "$text" > out
done
same "$(cat out)" 'END Answers saved. Asante!'
same "$("$PROGRAM" record --session stars | sed -n 3p)" "  a: typed \"$stars\""

# Taken back, that answer fills the rest of its screen.
for text in '' 1 "1*$stars" "1*$stars*00"; do
  "$PROGRAM" reply stars.md --session reminded --text "$text" > out
done
same "$(sed -n 2p out)" "Was: $(printf %s "$stars" | head -c 122).."
same "$(wc -c < out)" 164

# An answer that ends in half a character is kept, and the requests after it still continue it.
broken=$(printf '1*a\303')
for text in '' 1 "$broken" "$broken*1" "$broken"; do
  "$PROGRAM" reply stars.md --session broken --text "$text" > out
done
same "$(cat out)" 'END Answers saved. Asante!'
same "$("$PROGRAM" record --session broken | grep -c 'a: typed "a..*"')" 2

# Its reminder has the character that stands for the stray byte, and not that byte.
for text in '' 1 "$broken" "$broken*00"; do
  "$PROGRAM" reply stars.md --session broken-back --text "$text" > out
done
same "$(LC_ALL=C grep -c '^Was: a...*$' out)" 1
same "$(LC_ALL=C grep -c "$(printf '\303')" out)" 0

# Twenty calls of one student begin at once, and then each sends a reply. Just one is still open.
dial() { "$PROGRAM" reply "$1" --session "$2" --text "$3" --phone "${4:-0712345678}"; }
for text in '' 1; do dial quiz.md dropped "$text" > /dev/null; done
for text in '' 1 '1*1'; do
  for call in $(seq 20); do dial quiz.md "call$call" "$text" > "call$call" & done
  wait
done
same "$(grep -l '^END Continued in a newer call.$' call* | wc -l)" 19
same "$(grep -l '^CON Q2/2$' call* | wc -l)" 1
same "$("$PROGRAM" class quiz.md)" '+254712345678 attempt 1: 1/2 answered, not finished
  a: chose 1 "yes"'

# Two first requests fail on a nearly full disk, and are repeated. The newer call is the one left.
for order in 'a b' 'b a'; do
  for call in a b; do
    status=0
    (ulimit -f 2; dial quiz.md "$call, $order" '') 2> /dev/null || status=$?
    same $status 2
  done
  for call in $order; do dial quiz.md "$call, $order" '' > /dev/null; done
  same "$(dial quiz.md "a, $order" 1)" 'END Continued in a newer call.'
  same "$(dial quiz.md "b, $order" 1 | sed -n 1p)" 'CON Q2/2'
done

# A hundred other students dial at once, and all of them are listed, in order.
for student in $(seq 100 199); do dial quiz.md "s$student" '' "0722000$student" > /dev/null & done
wait
same "$("$PROGRAM" class quiz.md | sed -n 's/^+254722000\(...\) attempt 1: 0.*/\1/p')" "$(seq 100 199)"

# The large lesson is carried on, and then restarted.
for text in '' 1 '1*0'; do dial large.md first "$text" > expected; done
for text in '' 1; do dial large.md second "$text" > out; done
cmp expected out
for text in '' 2; do dial large.md third "$text" > out; done
same "$("$PROGRAM" class large.md | grep -c '0/5000 answered')" 2
