# Notes

## Rules that must always hold
1. Every sentence that's made, by `make` or as an exercise's answer, reads back to the meaning that it
   came from, and uses only the words and rules of its lesson and the ones before it.
2. A long vowel mark is never dropped, and two words that differ by one are never the same word.
3. Every reading that the grammar gives a reply is shown, and no other.
4. A reply that the grammar doesn't cover is called unrecognized, and never wrong.
5. Features are only said to clash if the reply has no reading, and the values shown really differ.
   No word is said to call for less than it allows, unless what else narrowed it is named too. Its
   clash is the same whether its values for a feature are in one entry or in several that are otherwise
   alike. Entries that differ in more count as different words.
6. All words and rules come from the teachers' file. The demonstration's words are invented.
7. No answer depends on the kind of space between the parts of a grammar, or on a direction control in
   its quoted text.
8. Without `--count`, an exercise gives every filling that its lessons can say, once, and no other.
9. With the same grammar, count and seed, an exercise gives the same questions in `practice`,
   `worksheet` and `check`, with or without `--lesson`.
10. `--mark` only adds lines at the end of practice. The number right is the number of replies that were
    told "That says what was asked." Each reply that's counted wrong is listed once, and no other is.
11. No grammar that's accepted gives a meaning endless sentences, or a reply endless readings.

## Other rules that a user would notice
### Words and names
- A letter followed by a combining macron is the same as the single marked letter. Nothing else stands
  in for it, such as two dots or a doubled vowel. Teachers who accept both aa and ā write both as words.
- A curled apostrophe is the same as a straight one. A raised dot or an overline is part of a word, as
  an apostrophe or a hyphen is. On their own, all of these are just punctuation.
- An invisible character, such as a soft hyphen, is ignored when words are compared, between a prompt's
  braces and in the name after `--lesson`. The column of a mistake in a meaning doesn't count it.
- Sentences are printed just as the teachers spelled their words, with no capital or full stop added.
- Names of categories, features, lessons and meanings depend on capitals.

### Grammars
- Each dialect has its own file.
- A feature variable stands for one feature, and has to be used at least twice in its rule.
- Rules that could repeat without end are refused even if no word has the values to start them, and
  whichever lessons they're in. If there are several such chains, the message gives just one.
- A word can't be silent. For an unmarked form, write a second rule without the word.
- Quoted text can't hold a straight double quote, a tab or a line break.
- A written meaning can be nested up to 1,000 deep, so that it can't overflow the stack.
- A stray brace, an unknown listed name, or an unknown name or role in a gloss stops every command.
  The line given is the one on which its exercise or gloss begins. The first unknown listed name in the
  file is reported before any other name or role in a gloss.

### Replies
- Lessons limit the sentences that are made, but a reply is read with the whole grammar.
- Readings are listed alphabetically, and so are a meaning's roles. Capitals come first, and marked
  letters come after z.
- An unknown word gets no "did you mean", since that would compare words without their marks.
- When a reply means something else, practice lists how its nearest reading differs.
- `You wrote:` leaves out any kind of space at either end. Inside the reply, each tab is shown as one
  space. A direction mark or another control character is shown as �, as in any words from a reply.

### Clashes
- Clashes are counted from left to right, and a part that clashes has no effect on those after it.
  So a first word that disagrees with two later ones counts as two clashes.
- The closest fit goes by features alone. If it fills a role twice, mending its clashes still leaves
  the reply unrecognized. If several fits have equally few clashes, those of just one are shown.
- A clash names the earlier words that narrowed the feature. It names the rule's line too, unless the
  first of those words allows nothing that the rule doesn't.
- If a rule with just one part narrowed a quoted word, its line follows the quote, as in
  `"sōl" (by the rule on line 4) is two`.
- When entries are joined for a clash, a rule with nothing but quoted words counts as an entry.
  Their words are compared as a reply's are. The order of features and roles, and the names of
  variables, don't matter. If entries can be joined in several ways, any will do.

### Exercises
- An exercise that its lessons can't answer, or can't fill in, stops `check`. It stops `practice` and
  `worksheet` before they begin, unless `--lesson` leaves it out.
- A listed name may come from anywhere in the file, even a later lesson. Lists with no name in common
  aren't a mistake in themselves: their blank just has no filling.
- Two different blanks may take the same name. A repeated blank in a gloss has to fit the same name
  each time, though the roles under it may differ.
- Only a blank's name goes between a prompt's braces, with no spaces or question mark.
- A count or a seed is written in digits alone, and may be of any size. A seed without a count has
  no effect.
- A draw fills the blanks in the order that they're written, and prefers a name that the blank hasn't
  had yet. It goes by an exercise's lesson and its place there, and not by its line.
