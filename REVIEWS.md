# Reviews
Bugs 1 to 4 have since been mended, and question 7's gloss is now refused. For the other questions, the
owner has kept the behavior described here.

## 2027-01-07, at e868b41
Two bugs were found. Neither gives a wrong sentence, reading or mark.

### What was tried
- A separate model, on 1,893 random grammars and sentences of up to six words. It agreed on all of
  22,716 `read`s, 22,465 `make`s with `--lesson`, half of them with blanks, and 6,654 drawn and marked
  practices.
- 144,682 different characters, each at both ends of a word. Every sentence that `make` printed was
  marked right by `practice`.
- Long marks in each encoding, in replies and in names. CRLF, a byte-order mark, bytes that aren't
  UTF-8, an empty or doubled grammar, bad counts, a full disk, and `practice` piped into itself.
- Draws from up to 100,000 nouns, with up to eight agreeing features, and replies of 20,000 words.

### Bug 1: one sentence, or one clash, can take minutes and gigabytes
With this grammar, in which "di" has several uses:

    feature number: one, two, many
    feature object: yes, no
    word "fēlu" Verb[object=yes] means see
    word "lūmo" Verb[object=no] means sleep
    word "bala" Thing[number=?n] means fish(number=?n)
    rule Thing[number=?n] = ?x:Thing[number=?n] "di" ?y:Thing means ?x(owner=?y)
    rule Thing[number=?n] = ?x:Thing[number=?n] "di" ?y:Thing means ?x(place=?y)
    rule Thing[number=?n] = ?x:Thing[number=?n] "di" ?y:Thing means ?x(source=?y)
    rule Sentence = ?a:Thing "di" ?b:Thing "di" ?c:Thing "di" ?d:Thing "di" ?e:Thing
      ?v:Verb[object=yes] means ?v(a=?a, b=?b, c=?c, d=?d, e=?e)

| Input, where F is `fish(number=one, owner=fish(number=one))` | What the release build did |
|-|-|
| `make` of `see(a=F, b=F, c=F, d=F, e=F)` | Printed its one sentence, of 20 words, after 20 s and 4.9 GB. |
| `worksheet`, with that as its one exercise | Took 17 s and 4.9 GB. |
| The same `make`, with `e=fish(number=one, owner=F)` | Had printed nothing when I stopped it, at 35 s and 7.8 GB. |
| `read` of "bala di" 14 times, and then "bala lūmo" | Had printed nothing when I stopped it, at 4 minutes and 5 GB. |

The right answer is the one sentence, or the one clash on `object`, in seconds and little memory.
README.md says that an ambiguous answer is costly for `check`, "but `make` doesn't [pay], and nor does
a reply that has no reading", and that "readings that aren't shown take little memory".

It happens with no ambiguity too. Give "bala" three entries, as `Noun[number=one]`, `two` and `many`,
each meaning `fish`, and write `rule Sentence = ?x0:Noun … ?x11:Noun means list(r0=?x0, …, r11=?x11)`.
"bala" 12 times has one reading, and `read` and `make` each take about 5 s and 3.4 GB. With 13 parts,
I stopped both at 7.8 GB. With 8, they take 0.1 s.

### Bug 2: a pasted direction mark in quotes gets a grammar refused, for a quote that's there
    { cat demo.grammar; printf 'word "fo\342\200\216" Noun means fox\n'; } > pasted.grammar
    bothways read pasted.grammar 'zu lūmo sel fo'

The word ends in U+200E, which can't be seen, and comes with text that's copied from a page or a chat.
The right answer is `sleep(tense=past, who=fox(number=one))`. NOTES.md says that an invisible character
is ignored when words are compared, and bars only a straight double quote, a tab and a line break from
quoted text. The same mark is ignored in a reply, and just outside the quotes.

The program exits 2 with `the grammar, line 93: expected a closing quote`, so a teacher has nothing
visible to mend. The same goes for U+200F, U+202A, U+202C, U+2066 and U+061C, and for U+200E in a prompt.

### For the owner to decide
Each was tried. They're allowed by what's written, but could hurt a user.
1. **Should a clash cost a mark?** In `practice demo.grammar --lesson actions --mark`, the replies
   `zu dāsi sel bāla` and `bo lūmo sel fīm` get `Mark: 1 right, 0 wrong (100%).`, and nothing to go over.
   So a mistake in agreement never lowers a mark. This is the open question in NOTES.md.
2. **Should a worksheet warn of questions that look the same?** It doesn't show meanings, as practice
   does. Added to demo.grammar, `exercise "The {x} slept." means sleep(tense=past, who=?x:fish(number=?n))`
   prints "The fish slept." three times. The key has `sōl bala` for two and `sel bala` for the other, so
   a teacher who marks by it would call a good answer wrong.
3. **Should a clash give all of a phrase's values, as it does a word's?** Take the rules
   `Phrase[number=two] = Article[number=two] ?x:Noun` and the same for `many`, and a verb that agrees
   with the phrase. A learner is told `"sōl bāla" calls for two, but "lūmo" is one`, though "sōl bāla"
   is understood with a verb that's `many`. NOTES.md allows showing just one of several closest fits.
4. **Should a huge exercise be refused without `--count`?** Plain `check` on the ticket's 54 million
   fillings had printed nothing when I stopped it, at 30 s and 7.8 GB.
5. **Are these two costs acceptable?** Saying that there's no sentence takes 17 s and 1.3 GB for 20 roles
   that can be added in any order, as README.md warns. Drawing ten from 5,000 nouns takes 16 s if each
   means two names of its own, as in `n7(kind=k7)`, and both are blanks.
6. **Should hyphens that look alike be the same, and apostrophes too?** A reply with U+2010 or U+2011
   doesn't match "fo-fo", and one with ʻ (U+02BB), ʼ (U+02BC) or ‛ (U+201B) doesn't match "fa'a". The
   learner is told that a word which looks right isn't in the grammar.

## 2027-01-08, at 96c5da5
Two more bugs were found. Neither gives a wrong sentence, reading or mark. The code hasn't changed
since the review above, so its two are still open.

### What was tried
- Prompts against a separate model, on 5,000 random sets of glosses with ties, lists and repeated blanks.
  They all agreed.
- 2,000 sentences built from known meanings, with up to 12 nouns. Each had the right wording, number of
  readings and "until the lesson". With articles swapped, each had the right clash lines, in order.
- demo.grammar cut short at each byte, and with 30,000 random slips. None panicked or hung. In the 3,495
  with slips that passed `check`, the worksheet's answers got 100% in `practice`.
- `practice` on a terminal, with a learner who waits for a minute, Ctrl-D in the middle of a line, and a
  grammar that's reached by a link and overwritten while in use.
- Keywords, `#` and braces inside quotes, replies that look like options, a grammar from a pipe or in
  UTF-16, closed input, counts above the total, and features with many values.

### Bug 3: a worksheet of 20 dates takes minutes and gigabytes
This writes a grammar with no ambiguity, in which a date is a phrase that only carries features:

    for pair in Month:12 Day:31 Hour:24 Minute:60; do
      f=${pair%:*} n=${pair#*:}
      echo "feature $f: $(seq -s, $n)"
      for i in $(seq $n); do echo "word \"z$f$i\" $f[$f=$i]"; done
    done > dates.grammar
    all='Month=?a, Day=?b, Hour=?c, Minute=?d'
    echo "rule Date[$all] = Month[Month=?a] Day[Day=?b] Hour[Hour=?c] Minute[Minute=?d]
      rule Sentence = \"zu\" Date[$all] means meet($all)
      lesson dates
      exercise \"We meet on {b}/{a} at {c}.{d}.\" means meet($all)" >> dates.grammar

| Input | What the release build did |
|-|-|
| `worksheet dates.grammar --count 20` | Printed the 20 questions after 146 s and 3 GB. |
| `make dates.grammar 'meet(Month=1, Day=8, Hour=9, Minute=30)'` | Printed its one sentence, of five words, after 11 s and 3 GB. |
| The same `make`, with one of ten years as a fifth part of the date | Had printed nothing when I stopped it, at 7 s and 7.8 GB. |

The right answer is the same output, in under a second and little memory. README.md says that drawing
ten of 54 million fillings takes about 10 milliseconds, and this exercise has 535,680. None of the costs
that it warns of applies. With the four parts written straight into the Sentence rule, the same
worksheet and the same sentence each take 0.01 s and 14 MB. Unlike in bug 1, `read` is quick: 0.01 s.

### Bug 4: a rule that can only apply once is refused as endless
    { cat demo.grammar; echo 'rule Noun[number=many] = ?x:Noun[number=one] "vo" means ?x'; } > plural.grammar
    bothways read plural.grammar 'zu lūmo sōl fim vo'

The right answer is `sleep(tense=past, who=child(number=many))`. The rule makes a plural from a singular,
so it can't apply to what it has made, and no meaning has endless sentences. README.md only bars "rules
that could repeat", and says it's tested that a grammar is refused "just when" they "could repeat
without end", or for two other faults that this one hasn't.

The program exits 2 with `the grammar, line 93: rules can make Noun from Noun without adding to its
meaning, so a meaning could have endless sentences`. Each of these is refused as endless too:

    rule Tense[tense=future] = Tense[tense=present] "vo"
    rule Verb[object=no] = ?v:Verb[object=yes] means ?v
    rule Sentence = ?s:Sentence means ?s(mood=plain)

The last can't repeat because its role would be filled twice. It's also what NOTES.md's advice for an
unmarked form leads to: "write a second rule without the word". If the owner is content with the stricter
check, the fault is just in README.md and the message, which tell a teacher something untrue.

### For the owner to decide
Each was tried. The numbers go on from the list above.

7. **Should `check` refuse a gloss with a misspelled name?** In demo.grammar, change the gloss for
   "two birds" to `bird(number=tow)`. The grammar passes its checks, and one "I saw the bird." now has
   the answer for two birds. README.md says that a grammar is refused for "an unknown name", but the
   ticket for glosses only asked that of a blank's list.
8. **Should a long vowel that's typed with a colon be marked wrong?** If "fo" is fox and "fō" is owl, a
   learner who's asked for the owl and types `zu lūmo sel fo:` is told that it says fox, and loses the
   mark. You chose to make the colon punctuation, but that was before there were marks. An underscore
   after the vowel is dropped in the same way.
9. **Should a clash speak of all a word's meanings?** If "fo" is a Noun for `two` that means eye, and one
   for `many` that means star, `zu lūmo sel fo` is told `"fo" is two`. README.md gives this limit.
10. **Should Ctrl-C in `practice --mark` show the mark so far?** It ends with no summary or mark, and
    nothing is saved. Only Ctrl-D shows them.
11. **Should a reply with only a direction mark (U+200E) count as skipped?** It looks empty, but is
    counted as unrecognized, while a line with only a no-break space is skipped.
