#!/bin/sh
# Tries the built program, $PROGRAM, on the demonstration and on large inputs.
set -eu
cp "$(dirname "$0")/../demo.grammar" demo.grammar

expect_line() {
  grep -qxF -- "$1" out || { echo "expected the line '$1', but got: $(head -c 2000 out)"; exit 1; }
}

repeat() { awk -v text="$1" -v count="$2" 'BEGIN { while (count--) printf "%s", text }'; }

# A sentence that's made reads back, with its long marks, whatever the locale.
meaning='sleep(tense=past, who=we(listener=included, number=two))'
LC_ALL=C "$PROGRAM" make demo.grammar "$meaning" > out
expect_line 'zu lūmo zāvi'
sentence=$(cat out)
LC_ALL=C "$PROGRAM" read demo.grammar "$sentence" > out
expect_line "  $meaning"

# A whole dictionary: 100,000 words and 5,000 exercises, in 200 lessons.
cp demo.grammar large.grammar
awk 'BEGIN {
  for (lesson = 0; lesson < 200; lesson++) {
    print "lesson extra" lesson
    for (i = 0; i < 500; i++) print "word \"bō" lesson "x" i "\" Noun means n" lesson "x" i
    for (i = 0; i < 25; i++)
      print "exercise \"Say it.\" means sing(tense=past, who=n" lesson "x" i "(number=one))"
  }
}' >> large.grammar
"$PROGRAM" check large.grammar > out
expect_line '    zu dāsi sel bō199x24'
expect_line 'The grammar passed its checks.'

# A sentence of 150 words, and a pasted page that's no sentence at all.
"$PROGRAM" read demo.grammar "zu dāsi vi$(repeat ' za sel fim' 49)" > out
expect_line 'Understood as:'
repeat 'zu dāsi vi ' 50000 | "$PROGRAM" practice demo.grammar > out
expect_line 'Replies: 1 unrecognized.'

# Eleven phrases can be grouped in 16,796 ways, and each is shown.
cat > ambiguous.grammar <<'GRAMMAR'
word "bo" Sentence means b
rule Sentence = ?x:Sentence "za" ?y:Sentence means and(left=?x, right=?y)
GRAMMAR
"$PROGRAM" read ambiguous.grammar "bo$(repeat ' za bo' 10)" > out
expect_line 'Understood in 16796 ways:'
[ "$(sort -u out | wc -l)" -eq 16797 ]
