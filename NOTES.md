# Notes

## Open questions
- **How is damage written?** The spec doesn't say. Here it's square brackets, as in editions of the
  Dead Sea Scrolls: `[...]` is a hole, and `ברא[שית]` is a word that's partly restored.
- **Who enters a commentary?** Here the text's own scholars do, naming the commentator, since most
  commentators died long ago.

## What must always hold
1. Every manuscript's transcription can be rebuilt, byte for byte, from a released edition's text
   and apparatus.
2. A damaged passage never counts as support for any reading, and is never called an omission.
3. A word that's found in no manuscript is always marked as the editor's own.
4. Wherever the manuscripts disagree, an edition prints what its editor chose, and nobody else sees
   or changes those choices before the release.
5. A comment stays with the words that it discusses, and has an explanation whenever it quotes
   something that the edition doesn't print there.
6. A released edition never changes.
