# Reviews

## 2027-01-09, at 7a6661b
I read the code, and tried the built server over HTTP. These went wrong nowhere: a stranger and a
scholar on the team's routes, 32 manuscripts sent 8 at a time, a release repeated 8 times at once,
`kill -9` and a restart, odd sigla, queries, white space and brackets, one choice over a whole book,
and slow/limits.sh. In 250 drawn histories, every manuscript was rebuilt exactly, and the paged lone
readings matched the collation. The bugs came from worn fragments, and from the same content twice.

Manuscripts are entered in the order given, with no base.

### Bugs, worst first
**1. A fragment's word beside a restored one is reported at the wrong end of the book.**
- *Input.* M is `a b c d e f g h`, and Q is `[...] y [f] g h`. Follow M, and release.
- *Right.* Q has y for e, at place 4, as it does when the f has no brackets. By README.md only `[...]`
  is a hole of any length, and `[f]` is one word.
- *Seen.* `alone=Q` lists place 1. The page has `b] M; y Q`, and calls Q damaged at e. Distance makes
  no difference: y still lands on place 1 when `[f]` is word 19,991. With Genesis 1:1–13 as M, and Q
  as `[...] הנהר ק[רא] ימים וירא אלהים כי טוב [...]`, a variant of verse 10 is published as `ברא] M; הנהר Q`.
- *Worse.* If the variant is a word that the book has earlier, it vanishes. With Q as `[...] b [f] g h`,
  `alone=Q` lists nothing and no choice is needed. Q counts as support for the b at place 1, which is
  inside its hole, against the spec's "a damaged passage never counts as support".

**2. A doubled word is blamed on the manuscripts that don't have it.**
- *Input.* A is `a b c`, B is `a b b c`, and C is `a b c`.
- *Right.* B stands alone at one place. A and C are the same bytes, so neither stands alone, and
  neither differs from an edition that prints `a b c`. That's the answer if C is entered before B.
- *Seen.* `alone=B` lists nothing, so proofreading misses a very common slip. `alone=A` lists place 3,
  and `alone=C` place 1. The draft asks twice. Following A publishes `nothing after a] A; b B C` and
  `b] A B; omitted in C`. Following A at place 3 and C at place 1 prints `a c`, without a word that
  all three have. More correct copies don't help, though sending A again does. Of 450 drawn texts
  with an exact copy of one manuscript added, the copy stood alone in 5.

**3. A hole inside one manuscript's extra passage is closed up, and the editor can't show it.**
- *Input.* A is `a b y z`, and F is `a b c d [...] w x y z`. Follow F in both open passages.
- *Right.* The text is `a b c d [...] w x y z`, or the editor is asked and can choose that. The only
  manuscript with the passage has lost its middle, and the spec tells damage from omission.
- *Seen.* The hole is `agreed` to be nothing, and the text is `a b c d w x y z`, all `attested`,
  though no manuscript has w after d. Only the note `nothing after d] A; damaged in F ([...])` hints
  at it. `own: "[...]"` gets 400, and so does following F across the hole. NOTES.md drops the gap if
  "some manuscript runs across", but A lacks the whole passage.

**4. A fragment of over 1,000 words that fills a hole is scattered over other text.**
- *Input.* In Python, `b = [f"w{n}" for n in random.Random(1).choices(range(12000), [1/(n+3) for n in
  range(12000)], k=20000)]`. A is `b[:8000] + ["[...]"] + b[11000:]`, and F is
  `["[...]"] + b[7950:9450] + ["[...]"]`, each joined by spaces.
- *Right.* F shares 50 words with A and goes on into A's hole, with no disagreement. That's the answer
  for its first 990 words. README.md warned only of a fragment with no rare words, and 4 of those 50
  are in the book just once.
- *Seen.* F is said to omit 1,203 words and to stand alone at 1,787 places, and 79 choices are needed.
  Sending it again changes nothing. Two volumes that share 200 words, `b[:11000] + ["[...]"]` and
  `["[...]"] + b[10800:]`, are laid over each other, with 5,752 omissions and 788 choices. Seeds 2
  and 3 fail too.

**5. A wrong file that has been removed can still block a comment.**
- *Input.* A is `a b`. Enter X as a, then 199 other words, then b, and remove it. Comment on `a b`.
- *Right.* 201, since the collation shows just two places.
- *Seen.* 400, "a comment covers at most 200 places", with or without `at`. Put on the first word
  alone, the comment is published with a quote "which no manuscript legibly has here". It also
  happened by chance, after 5,000 unrelated words were entered in a text of 50 and removed.

### For the owner to decide
These are known or look deliberate. I tried each, and each could hurt a user.
- **A scholar's lone readings don't follow the base,** though the ticket asks for that (NOTES.md's open
  question). The same URL gives the editor and a scholar different lists, and the reply doesn't say
  what was ignored.
- **Nobody can correct an alignment by hand.** With Genesis 1:1–5 and `[...]` as A, and `[...]` and
  1:6–8 as B, the second day is laid over the first, with 8 choices to make.
- **An omission beside any bracket counts as damage.** Against `a b c d e f`, `a [b] f` has no lone
  reading and needs no choice.
- **A base hides real variants from proofreading too.** Under `spelling`, היא for הוא is on neither
  the page nor the editor's default list.
- **A hyphen parts words in a search, but not in the collation.** With `ignore=points`, `כל-הבשר`
  stands alone at two places against `כל־הבשר`.
- **A pointed quote of an unpointed text is called unattested.** The comment is placed by its quote,
  and then the page says: quotes “קְרָא”, which no manuscript legibly has here. This edition prints “קרא”.
- **A comment can be left behind, with no warning to the editor.** That happened when its words were
  printed 58 words away, when a correction moved a repeated quote, and when its manuscript was removed
  and entered in another order. Readers are told "This edition has nothing here".
- **Places run out sooner than README.md warns.** After two unrelated books of 25,000 words had been
  entered and removed, the third was refused.
