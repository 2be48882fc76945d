# Notes

## Rules that must always hold
1. Every sentence that is made reads back to the meaning that it came from.
2. A long vowel mark is never dropped, and two words that differ by one are never the same word.
3. Every reading that the grammar gives a reply is shown, and no other.
4. A reply that the grammar doesn't cover is called unrecognized, and never wrong.
5. Features are only said to clash if the reply has no reading, and the values shown really differ.
   No word is said to call for less than it allows, unless what else narrowed it is named too.
   Entries that differ in more than one feature's values count as different words here.
6. A lesson's sentences use only the words and rules of that lesson and the ones before it.
7. All words and rules come from the teachers' file. The demonstration's words are invented.
8. A word's clash is the same whether its values for that feature are written in one entry or in
   several that are otherwise alike. If entries can be joined in several ways, any will do.
9. The kind of space between the parts of a grammar never changes an answer.
10. Without `--count`, an exercise gives every filling that its lessons can say, once, and no other.
11. Every answer reads back to its question's meaning, and uses nothing from a later lesson.
12. With the same grammar, count and seed, an exercise gives the same questions in `practice`,
    `worksheet` and `check`, with or without `--lesson`.
13. `--mark` only adds lines at the end of practice.
14. The number right is the number of replies that were told "That says what was asked."
15. Each reply that's counted wrong is listed once, and no other is.
16. A direction control in the grammar's quoted text never changes an answer.
17. No grammar that's accepted gives a meaning endless sentences, or a reply endless readings.

## Other rules that a user would notice
- Lessons limit the sentences that are made, but a reply is read with the whole grammar.
- Each dialect has its own file.
- A doubled vowel (aa) isn't a marked one (ā). Teachers who accept both write both as words.
- A colon is punctuation, so it can't mark a long vowel.
- An apostrophe at a word's edge is part of it, so single quotes around a reply aren't ignored.
- There's no limit on the readings or sentences that are shown.
- Clashes are counted from left to right, and a part that clashes has no effect on those after it.
  So a first word that disagrees with two later ones counts as two clashes.
- An apostrophe or a hyphen is part of a word, and a curled apostrophe is the same as a straight one.
  A raised dot or an overline is part of a word too. On their own, all of these are just punctuation.
- An invisible character, such as a soft hyphen, is ignored when words are compared, and in the name
  after `--lesson`. The column of a mistake in a meaning doesn't count it.
- A letter followed by a combining macron is the same as the single marked letter. No other mark,
  such as two dots, stands in for it.
- An unknown word gets no "did you mean", since that would compare words without their marks.
- Sentences are printed just as the teachers spelled their words, with no capital or full stop added.
- Names of categories, features, lessons and meanings do depend on capitals.
- Readings are listed alphabetically, and so are a meaning's roles. Capitals come first, and marked
  letters come after z.
- When entries are joined for a clash, a rule with nothing but quoted words counts as an entry.
  Their words are compared as a reply's are. The order of features and roles, and the names of
  variables, don't matter.
- If several fits have equally few clashes, the clashes of just one are shown.
- The closest fit goes by features alone. If it fills a role twice, mending its clashes still leaves
  the reply unrecognized.
- A clash names the earlier words that narrowed the feature. It names the rule's line too, unless the
  first of those words allows nothing that the rule doesn't.
- If a rule with just one part narrowed a quoted word, its line follows the quote, as in
  `"sōl" (by the rule on line 4) is two`.
- When a reply means something else, practice lists how its nearest reading differs.
- Practice gives a mark only with `--mark`, and saves nothing. Its summary counts unrecognized replies
  apart.
- `You wrote:` leaves out any kind of space at either end. Inside the reply, each tab is shown as one
  space. A direction mark or another control character is shown as �, as in any words from a reply.
- An exercise that its lessons can't answer, or can't fill in, stops `check`. It stops `practice` and
  `worksheet` before they begin, unless `--lesson` leaves it out.
- A stray brace, an unknown listed name, or an unknown name or role in a gloss stops every command.
  The line given is the one on which its exercise or gloss begins.
- A listed name may come from anywhere in the file, even a later lesson. Lists with no name in common
  aren't a mistake in themselves: their blank just has no filling.
- Two different blanks may take the same name. A repeated blank in a gloss has to fit the same name
  each time, though the roles under it may differ.
- Only a blank's name goes between a prompt's braces, with no spaces or question mark. Invisible
  characters there are ignored.
- A count or a seed is written in digits alone, and may be of any size. A seed without a count has
  no effect.
- A draw fills the blanks in the order that they're written, and prefers a name that the blank hasn't
  had yet. It goes by an exercise's lesson and its place there, and not by its line.
- A feature variable stands for one feature, and has to be used at least twice in its rule.
- Rules that could repeat without end are refused even if no word has the values to start them, and
  whichever lessons they're in. If there are several such chains, the message gives just one.
- A word can't be silent. For an unmarked form, write a second rule without the word.
- Quoted text can't hold a straight double quote, a tab or a line break.
- A written meaning can be nested up to 1,000 deep, so that it can't overflow the stack.
