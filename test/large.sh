#!/bin/sh
# Runs large exercises through the built program, $PROGRAM. Each count is known from a formula.
set -eu

expect_equal() {
  [ "$1" = "$2" ] || { echo "expected '$2', but got '$1'"; exit 1; }
}

# Prints how many milliseconds this command takes.
time_of() {
  start=$(date +%s%N)
  "$PROGRAM" "$@" > out
  echo $((($(date +%s%N) - start) / 1000000))
}

# 100 million linked combinations, of which 100 choose 4 are in rising order.
cat > rising <<'END'
wording: {a} {b} {c} {d}
blank a: 1..100
blank b: 1..100
blank c: 1..100
blank d: 1..100
answer: d - a
require: a < b < c < d
END
"$PROGRAM" show rising 1 3921225 --no-answers > out 2> err
expect_equal "$(echo $(cat out))" "Version 1 1 2 3 4 Version 3921225 97 98 99 100"
expect_equal "$(cat err)" \
  "variants: trying all 100,000,000 combinations of a, b, c, d, which may take a while"

# A batch of every version. Of the 500 * 500 sums, only 2 + 2 equals its product.
cat > sums <<'END'
wording: Add {a} and {b}.
blank a: 1..500
blank b: 1..500
answer: a + b
mistake: a * b
END
"$PROGRAM" batch sums 249999 > out
expect_equal "$(grep '^Add' out | sort -u | grep -cvx 'Add 2 and 2.')" 249999
code=0
"$PROGRAM" batch sums 250000 > out 2> err || code=$?
expect_equal "$code $(cat out)" "1 "

# 10^36 versions, from blanks that are far too wide to list.
cat > wide <<'END'
wording: {a} {b}
blank a: 1..1000000000000000000
blank b: 1..1000000000000000000
answer: floor(min(a, b) / 900000000000000000)
END
expect_equal "$("$PROGRAM" count wide)" 1000000000000000000000000000000000000
"$PROGRAM" report wide | grep -q "^Warning: one answer dominates. It's 0 in 9[89]\..% of a random"

# The commonest answer is exact up to a million combinations, and sampled beyond that.
commonest() {
  printf 'wording: {a}\nblank a: 1..%s\nanswer: min(a, 2)\n' "$1" > million
  "$PROGRAM" report million | tail -n 1
}
expect_equal "$(commonest 1000000)" \
  "Warning: one answer dominates. It's 2 in 999,999 of the 1,000,000 versions (>99.9%)."
commonest 1000001 | grep -q "It's 2 in .* of a random sample of 100,000 versions.$"

# Prints how many milliseconds a report takes, for an answer about a long power: daily interest.
time_interest() {
  printf 'wording: {r} {t}\nblank r: 1..10\nblank t: 21..30\nanswer: %s\n' "$1" |
    sed 's|GROWTH|(1 + r/36500)^(365 * t)|' > interest
  time_of report interest
}

# A sum or a product with a short number costs little beside the power itself, on any machine.
alone=$(time_interest GROWTH)
expect_quick() {
  took=$(time_interest "$1")
  [ "$took" -le $((5 * alone + 1000)) ] || { echo "$1 took $took ms, and GROWTH $alone"; exit 1; }
}
for operator in + - '*' /; do
  expect_quick "1000 $operator GROWTH"
  expect_quick "GROWTH $operator 2.5"
done

# Shows version 1 of an exercise with this line, and prints the exit code and the first error.
# The line is $1, then $3 copies of $2.
show_long_line() {
  { printf 'wording: {a}\nblank a: 1\nanswer: 0\n%s' "$1"; yes -- "$2" | head -n "$3" | tr -d '\n'; } > long
  code=0
  "$PROGRAM" show long 1 > out 2> err || code=$?
  echo $code $(head -n 1 err)
}
too_long="2 variants: line 4, column 1: this is longer than 200,000 characters"

# Each operator that can be repeated works up to the limit, and is refused beyond it.
check_repeated() {
  expect_equal "$(show_long_line "$1" "$2" 1000000)" "$too_long"
  fitting=$(((200000 - ${#1}) / ${#2}))
  expect_equal "$(show_long_line "$1" "$2" $fitting)" 0
  expect_equal "$(show_long_line "$1" "$2" $((fitting + 1)))" "$too_long"
}
for repeated in +a -a '*a' /a; do check_repeated 'mistake: a' "$repeated"; done
for repeated in =a '*a' ' or a=1' ' and a=1'; do check_repeated 'require: a=1' "$repeated"; done

# Counts the versions of an answer that's $1, then as many copies of $2 as fit.
count_long_answer() {
  printf 'wording: {a} {b} {z}\nblank a: 1\nblank b: 1..2\nblank z: 0..1\nanswer: %s' "$1" > roots
  yes -- "$2" | head -n $((199900 / ${#2})) | tr -d '\n' >> roots
  timeout 10 "$PROGRAM" count roots
}

# Each takes a fraction of a second, unless the product is gone through again for each factor.
expect_equal "$(count_long_answer 'sqrt(b)' '*z')" 3
expect_equal "$(count_long_answer 'sqrt(b) + z' '*z')" 2
expect_equal "$(count_long_answer 'a' '*a^a')" 4
expect_equal "$(count_long_answer 'a' '/a^a')" 4

# The blanks are split a second time once sqrt(2) is met, but the note is given just once. Of the
# 10,000 values of a, 100 are squares.
printf 'wording: {a} {b}\nblank a: 1..10000\nblank b: 0..9999\nanswer: b * sqrt(a)\nmistake: -1\n' > twice
expect_equal "$("$PROGRAM" count twice 2> err)" $((10000 + 100 * 9999))
expect_equal "$(grep -c 'trying all' err)" 1

# Two equations, written backwards. Of the 6,561 choices of coefficients, 209 have a * d = b * c.
cat > equations <<'END'
wording: Solve {a}x + {b}y = {e} and {c}x + {d}y = {f} for x.
blank a: 1..9
blank b: 1..9
blank c: 1..9
blank d: 1..9
blank x: -9..9
blank y: -9..9
let e: a * x + b * y
let f: c * x + d * y
answer: x
require: a * d != b * c
END
expect_equal "$(timeout 10 "$PROGRAM" count equations)" $(((6561 - 209) * 19 * 19))
expect_equal "$("$PROGRAM" report equations | grep -c ' needed  require: a . d != b . c$')" 1

# Trying each of 60 lines in full would take 60 times as long as the count.
{
  printf 'wording: {b} {c}\nblank r: 1..1000\nblank s: 1..1000\nlet b: r + s\nlet c: r * s\n'
  printf 'answer: s\nrequire: r < s\n'
  for n in $(seq 101 160); do echo "require: r != $n"; done
} > many
counting=$(time_of count many)
reporting=$(time_of report many)
[ "$reporting" -le $((10 * counting + 2000)) ] ||
  { echo "the report took $reporting ms, and the count $counting"; exit 1; }
expect_equal "$(grep -c ' needed  require: r < s$' out)" 1
expect_equal "$(grep -c "^Lines 8, 9, .* and 67 weren't checked for repeats" out)" 1

# The one repeat among ten million versions is found.
printf 'wording: {c}\nblank x: 0..10000000\nlet c: mod(x, 10000000)\nanswer: x\n' > rare
code=0
"$PROGRAM" count rare > out 2> err || code=$?
expect_equal "$code $(cat out)$(head -n 1 err)" \
  "2 variants: two versions would read the same, one with x = 0 and one with x = 10000000:"

# No rule links these, but they're searched together, so the note is still given.
printf 'wording: {a} {c}\nblank x: 1..10000\nblank a: 1..10000\nlet c: a + x\nanswer: x\nrequire: a < 3\n' > hidden
expect_equal "$("$PROGRAM" count hidden 2> err)" 20000
expect_equal "$(cat err)" \
  "variants: trying all 100,000,000 combinations of x, a, which may take a while"

# Each let uses the one before it twice, but is worked out only once.
printf 'wording: {p1000}\nblank x: 1..100\nlet p0: x\nanswer: x\nmistake: p1000\n' > doubling
for n in $(seq 1000 -1 1); do echo "let p$n: p$((n - 1)) + p$((n - 1))"; done >> doubling
expect_equal "$(timeout 10 "$PROGRAM" count doubling)" 100

# Wide like terms are refused at once, and are counted at once if the one between them can't be 0.
cat > like <<'END'
wording: Simplify {a x} {+b} {+c x} {+d}.
blank a: 1..10
blank b: 0..999999
blank c: 0..1000000
blank d: 0..999999
answer: a + c
END
code=0
timeout 10 "$PROGRAM" count like > out 2> err || code=$?
expect_equal "$code $(cat out)$(grep -c 'read the same' err)" "2 1"
echo 'require: c != 0' >> like
expect_equal "$(timeout 10 "$PROGRAM" count like)" 10000000000000000000

# Like terms that are odd and even never swap, which takes a search of all million questions.
printf 'wording: y {+a x} {+b x}\nblank a: 0..1998 by 2\nblank b: 0, 1..1997 by 2\nanswer: a\n' > apart
expect_equal "$("$PROGRAM" count apart)" 1000000

# A polynomial with 300 terms, each of which has 10 values.
{
  echo "wording: y$(for n in $(seq 300); do printf ' {+a%s x^%s}' "$n" "$n"; done)"
  for n in $(seq 300); do echo "blank a$n: -4..5"; done
  echo 'answer: a1'
} > polynomial
expect_equal "$(timeout 10 "$PROGRAM" count polynomial)" "$(printf '1%0300d' 0)"
