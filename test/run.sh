#!/bin/sh
# Tries the built program, $PROGRAM, on the demonstration and on large inputs.
set -eu
cp "$(dirname "$0")/../demo.grammar" demo.grammar

expect_line() {
  grep -qxF -- "$1" out || { echo "expected the line '$1', but got: $(head -c 2000 out)"; exit 1; }
}

repeat() { awk -v text="$1" -v count="$2" 'BEGIN { while (count--) printf "%s", text }'; }

# A sentence that's made reads back, with its long marks, whatever the locale.
meaning='sleep(tense=past, who=we(listener=included, number=two))'
LC_ALL=C "$PROGRAM" make demo.grammar "$meaning" > out
expect_line 'zu lūmo zāvi'
sentence=$(cat out)
LC_ALL=C "$PROGRAM" read demo.grammar "$sentence" > out
expect_line "  $meaning"

# A whole dictionary: 100,000 words and 5,000 exercises, in 200 lessons.
cp demo.grammar large.grammar
awk 'BEGIN {
  for (lesson = 0; lesson < 200; lesson++) {
    print "lesson extra" lesson
    for (i = 0; i < 500; i++) print "word \"bō" lesson "x" i "\" Noun means n" lesson "x" i
    for (i = 0; i < 25; i++)
      print "exercise \"Say it.\" means sing(tense=past, who=n" lesson "x" i "(number=one))"
  }
}' >> large.grammar
"$PROGRAM" check large.grammar > out
expect_line '    zu dāsi sel bō199x24'
expect_line 'The grammar passed its checks.'

# A sentence of 150 words, and a pasted page that's no sentence at all.
"$PROGRAM" read demo.grammar "zu dāsi vi$(repeat ' za sel fim' 49)" > out
expect_line 'Understood as:'
repeat 'zu dāsi vi ' 50000 | "$PROGRAM" practice demo.grammar > out
expect_line 'Replies: 1 unrecognized.'

# Eleven phrases can be grouped in 16,796 ways, and each is shown.
cat > ambiguous.grammar <<'GRAMMAR'
word "bo" Sentence means b
rule Sentence = ?x:Sentence "za" ?y:Sentence means and(left=?x, right=?y)
GRAMMAR
"$PROGRAM" read ambiguous.grammar "bo$(repeat ' za bo' 10)" > out
expect_line 'Understood in 16796 ways:'
[ "$(sort -u out | wc -l)" -eq 16797 ]

# A list of 20 has billions of wordings, and none is needed to say that there's no sentence.
cat > lists.grammar <<'GRAMMAR'
feature object: yes, no
lesson one
word "ba" Noun means bird
word "bi" Noun means bird
word "bu" Noun means bird
word "fēlu" Verb[object=yes] means see
rule Things = ?a:Noun "sa" ?b:Noun means and(first=?a, second=?b)
rule Things = ?a:Things "sa" ?b:Noun means and(first=?a, second=?b)
rule Sentence = ?who:Things ?v:Verb[object=no] means ?v(who=?who)
rule Sentence = "zu" ?all:Things means here(who=?all)
lesson two
word "fo" Noun means fish
GRAMMAR

birds_and() { echo "$(repeat 'and(first=' 19)bird$(repeat ', second=bird)' 18), second=$1)"; }

# The proof that a sentence reads back leaves out the stack, so this tries the deepest meaning.
meaning="here(who=$(repeat 'and(first=' 998)fish$(repeat ', second=fish)' 998))"
"$PROGRAM" make lists.grammar "$meaning" > out
sentence=$(cat out)
"$PROGRAM" read lists.grammar "$sentence" > out
expect_line "  $meaning"

# Takes an exit code and a message, and then the program's arguments.
expect_refusal() {
  wanted=$1 message=$2 code=0
  shift 2
  timeout 5 "$PROGRAM" "$@" < /dev/null > out 2>&1 || code=$?
  [ "$code" -eq "$wanted" ] || { echo "$1 exited with $code, and not $wanted"; exit 1; }
  expect_line "$message"
}

meaning="here(who=$(birds_and zebra))"
expect_refusal 1 "The grammar has no sentence for $meaning." make lists.grammar "$meaning"
meaning="here(who=$(birds_and fish))"
expect_refusal 1 "There's no sentence for $meaning until the lesson two." \
  make lists.grammar "$meaning" --lesson one
meaning="see(who=$(birds_and fish))"
echo "exercise \"They see.\" means $meaning" >> lists.grammar
refusal="bothways: the grammar, line 13: the lessons up to two have no sentence for $meaning"
expect_refusal 2 "$refusal" check lists.grammar
expect_refusal 2 "$refusal" practice lists.grammar
expect_refusal 2 "$refusal" practice lists.grammar --lesson two

# Blanks can be as deep as any other part of a meaning.
meaning="here(who=$(repeat 'and(first=' 998)?x:fish$(repeat ', second=?x)' 998))"
"$PROGRAM" make lists.grammar "$meaning" > out
expect_line "  zu fo$(repeat ' sa fo' 998)"

# With 200 more nouns and 50 more verbs, "someone sees something" has over 54 million fillings.
cp demo.grammar blanks.grammar
awk 'BEGIN {
  print "lesson many"
  for (i = 0; i < 200; i++) print "word \"bō" i "\" Noun means n" i
  for (i = 0; i < 50; i++) print "word \"fē" i "\" Verb[object=yes] means v" i
}' >> blanks.grammar
cat >> blanks.grammar <<'GRAMMAR'
exercise "{x} {v} {y}" means ?v(tense=?t, who=?x(number=?n), what=?y(number=?m))
GRAMMAR
timeout 5 "$PROGRAM" worksheet blanks.grammar --lesson many --count 10 > out
[ "$(wc -l < out)" -eq 23 ]
meaning='?v(tense=?t, what=?y(number=?m), who=?x(listener=?n))'
expect_refusal 1 "The grammar has no sentence for $meaning." make blanks.grammar "$meaning"

# A blank can be each noun of the whole dictionary in turn.
"$PROGRAM" make large.grammar 'sing(tense=past, who=?x(number=one))' > out
[ "$(wc -l < out)" -eq 200010 ]

# All 5,024 of the dictionary's questions are marked, and this reply only answers the first.
repeat 'zu dāsi sel bāla\n' 5024 | "$PROGRAM" practice large.grammar --mark > out
expect_line 'Mark: 1 right, 5023 wrong (0%).'
[ "$(grep -c '^    You wrote: ' out)" -eq 5023 ]

# A date that carries five features has over 5 million mixes of them.
for pair in Year:10 Month:12 Day:31 Hour:24 Minute:60; do
  name=${pair%:*} count=${pair#*:}
  echo "feature $name: $(seq -s, "$count")"
  for value in $(seq "$count"); do echo "word \"z$name$value\" $name[$name=$value]"; done
done > dates.grammar
all='Year=?y, Month=?a, Day=?b, Hour=?c, Minute=?d'
cat >> dates.grammar <<GRAMMAR
rule Date[$all] = Year[Year=?y] Month[Month=?a] Day[Day=?b] Hour[Hour=?c] Minute[Minute=?d]
rule Sentence = "zu" Date[$all] means meet($all)
lesson dates
exercise "We meet on {b}/{a}/{y} at {c}.{d}." means meet($all)
GRAMMAR
timeout 5 "$PROGRAM" make dates.grammar 'meet(Year=7, Month=1, Day=8, Hour=9, Minute=30)' > out
expect_line 'zu zYear7 zMonth1 zDay8 zHour9 zMinute30'
timeout 5 "$PROGRAM" worksheet dates.grammar --count 20 > out
[ "$(wc -l < out)" -eq 43 ]

# "di" has four uses here, so 30 things have a vast number of groupings, and all of them clash.
cat > uses.grammar <<'GRAMMAR'
feature number: one, two, many
feature object: yes, no
word "fēlu" Verb[object=yes] means see
word "lūmo" Verb[object=no] means sleep
word "bala" Thing[number=?n] means fish(number=?n)
rule Thing[number=?n] = ?x:Thing[number=?n] "di" ?y:Thing means ?x(owner=?y)
rule Thing[number=?n] = ?x:Thing[number=?n] "di" ?y:Thing means ?x(place=?y)
rule Thing[number=?n] = ?x:Thing[number=?n] "di" ?y:Thing means ?x(source=?y)
rule Sentence = ?a:Thing "di" ?b:Thing "di" ?c:Thing "di" ?d:Thing "di" ?e:Thing
  ?v:Verb[object=yes] means ?v(a=?a, b=?b, c=?c, d=?d, e=?e)
GRAMMAR
list="$(repeat 'bala di ' 29)bala"
expect_refusal 1 '  object: the rule on line 9 calls for yes, but "lūmo" is no' \
  read uses.grammar "$list lūmo"
fish="$(repeat 'fish(number=one, owner=' 5)fish(number=one)$(repeat ')' 5)"
timeout 5 "$PROGRAM" make uses.grammar "see(a=$fish, b=$fish, c=$fish, d=$fish, e=$fish)" > out
expect_line "$list fēlu"
