# Notes

## Open questions
None.

## What must always hold
1. Every manuscript's transcription can be rebuilt, byte for byte, from a released edition's text
   and apparatus.
2. A damaged passage never counts as support for any reading, and is never called an omission or a
   spelling.
3. A word that's found in no manuscript is always marked as the editor's own.
4. Wherever the manuscripts disagree, an edition prints what its editor chose, by a choice or else by
   the base. Nobody else sees or changes the choices or the base before the release.
5. A comment stays with the words that it discusses, and has an explanation whenever it quotes
   something that the edition doesn't print there.
6. A released edition never changes, and nor does its page.
7. A release that names a preview publishes exactly that preview, or nothing.
8. The base never settles more than it ignores. Wherever the editor made no choice, every legible
   manuscript's reading is alike to what's printed.
9. The list of a manuscript's lone readings has every place where it stands alone, and no other,
   however it's paged. Damage is never a lone reading, and never keeps one company.
10. The text never runs together across a hole that every manuscript has, unless the editor chooses
    that.
11. An undamaged manuscript that's entered as an exact copy of another never stands alone.
12. Sending a manuscript again, unchanged, moves none of its words unless they fit better elsewhere.

## Other rules
These are the ones that neither SPEC.md nor README.md gives.

**Transcriptions and damage**
- A transcription is refused if its brackets don't pair up, if it has ⟨ or ⟩, or if it has `...` or
  `…` in a word without brackets.
- Any difference in a word's bytes is a variant, even the same points typed in another order. White
  space isn't. Moved words are an omission in one place and an addition in another, unless the editor
  makes one choice that covers both.
- A word with any part in brackets is damaged as a whole, and so is whatever its manuscript lacks
  right beside it. A real omission next to damage is therefore reported as damage, however long it
  is, and the editor isn't asked about it.
- A restoration is never printed by itself. Between one fragment's words and another's, the text has
  `[...]` unless some manuscript runs across without a hole, and the editor can choose "" there to join
  the two. A restored word that joins them (README.md) may be in any spelling.

**Choices**
- A choice may cover any run of places, even where the manuscripts agree, and replaces every earlier
  choice that it overlaps. It can't follow a manuscript that's damaged anywhere in the run.
- A choice is outdated if a reading that the editor hadn't seen turns up there, or if exactly the
  reading that it followed is no longer legible in any manuscript. The legible words of a partly
  damaged manuscript count as a new reading, unless the editor had seen them all, in that order, in
  one manuscript. The editor's own reading is also outdated by legible words that turn up right beside
  it, which might otherwise be printed twice.
- A word is the editor's own exactly if no manuscript has it legibly in that passage, even if one
  has it elsewhere. A manuscript's other damage in the passage doesn't count against the word,
  though the manuscript is still listed as damaged there.
- The draft's `revision` rises only with a change to the manuscripts. A new description isn't one, and
  nor is sending the same transcription again, if nothing moves.

**The base**
- While there's a base, a variant is `spells`, and an alike reading leaves a choice standing, even
  where no base manuscript is legible. What's alike goes by the base as it stands now.
- A lone paseq, like any word without letters, is printed just if the first legible base manuscript
  has it, and one that plainly omits it is legible there. A place with only such words doesn't end a
  passage, so a missing line with a paseq in it needs one choice. But it does if no base manuscript is
  legible there, or the first that is isn't the passage's. It's still in a passage of the draft if some
  manuscript is damaged there.
- A base manuscript that's removed and entered again is back in the base, in its old rank. Clearing
  the base succeeds even if there's none.

**Quotes and comments**
- A search for a quote compares only letters. For an explanation, a quote may leave out points and
  accents, but is another reading if it has one that the printed word lacks. A shortened quote, such
  as "a ... c" for "a b c", is another reading too.
- A hyphen or a dash parts two words in a search or an explanation, as a maqaf does. It doesn't for
  the base, so there "a-b" is alike to "ab", and not to "a b".
- A comment covers the printed words that stand for its places. If there are none, it's kept at the
  spot where they'd have been. If it goes to its quote in another order (README.md), its explanation
  names as damaged the manuscripts that are damaged at its own places.
  - A word that's taken from the manuscripts stands for its place in each that has the passage's
    words, since they agree even if they have them in different places. Where the base settles a
    passage, it's as if the editor had followed that manuscript.
  - In the editor's own reading, as many words as possible keep the places where a manuscript has
    them, in any spelling. The others share the places in between, or if there are none, belong with
    the words on either side in that choice. So if the editor turns "b c" into "c b", the moved word's
    comment has just that word, and the other's covers both.
- If a manuscript is sent again and its words move to other places, the comments on them move too,
  whoever entered them. A comment stays if some manuscript still has its quote there. If the two
  versions have less than half of their words in the same order, it moves only by README.md's rule
  for reordered lines. That rule narrows a comment to its quote, unless the rest has moved along.
  A comment that a scholar put on other words than its quote stays on those.

**Releases and the page**
- A preview's `version` depends on just what it shows and what its page would. So a choice that only
  puts a spelling on the page changes it, it's good again if a change is undone, and it can be released
  twice. A release is refused with 400 if it has a body that isn't a JSON object, or a `version` that
  isn't a text or null. Its other fields are ignored.
- For a note's count on the page, two words are the same if their bytes are, even if one of them is
  the editor's. Gaps are counted too.
- On the page, a line break is any of Unicode's, and CR LF is one. Those that an explanation repeats
  are indented too.

**Requests and limits**
- An empty `alone` gets 400, and so does an empty `ignore` that comes with `alone`. In the collation
  or the draft, a `from` that isn't a place gets 404.
- Anyone may join, start a text and publish it. Accounts, texts and editions can't be deleted, and a
  text's title and editor can't be changed.
- A manuscript or a comment is changed or removed only by the editor or the scholar who entered it.
  What a scholar entered stays when they're removed.
- A member edits at most 200 texts. A text has at most 100 scholars, 100 editions, 30 manuscripts,
  60,000 places, and 5,000 comments of 8 MB in all. A manuscript has at most 25,000 words and 600,000
  bytes, and a word 200 bytes. A comment has at most 32,000 bytes, and covers at most 200 places when
  it's entered. A quote, or an editor's own reading, has at most 1,000 bytes. One request makes at
  most 5,000 choices.
