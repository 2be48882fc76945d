# Notes

## Open questions about the spec
- **Should a reply be held to the lessons taught so far?** We decided not. Lessons limit the
  sentences that are made, but a reply is read with the whole grammar, so a learner who has gone
  ahead isn't told that a good sentence clashes.
- **Is a doubled vowel (aa) the same as a marked one (ā)?** We decided not, since that depends on the
  dialect. Teachers who accept both write both as words.
- **Does one grammar hold several dialects?** We decided not. Each dialect has its own file.

## Rules that must always hold
1. Every sentence that is made reads back to the meaning that it came from.
2. A long vowel mark is never dropped, and two words that differ by one are never the same word.
3. Every reading that the grammar gives a reply is shown, and no other.
4. A reply that the grammar doesn't cover is called unrecognized, and never wrong.
5. Features are only said to clash if the reply has no reading, and the values shown really differ.
6. A lesson's sentences use only the words and rules of that lesson and the ones before it.
7. All words and rules come from the teachers' file. The demonstration's words are invented.
