# Reviews

## 2027-01-09, at 7a6661b
I read the code, and tried the built server over HTTP. These went wrong nowhere: a stranger and a
scholar on the team's routes, 32 manuscripts sent 8 at a time, a release repeated 8 times at once,
`kill -9` and a restart, odd sigla, queries, white space and brackets, one choice over a whole book,
and slow/limits.sh. In 250 drawn histories, every manuscript was rebuilt exactly, and the paged lone
readings matched the collation. The bugs came from worn fragments, and from the same content twice.

Manuscripts are entered in the order given, with no base.

### Bugs, worst first
**1. A fragment's word beside a restored one is reported at the wrong end of the book.**
- *Input.* M is `a b c d e f g h`, and Q is `[...] y [f] g h`. Follow M, and release.
- *Right.* Q has y for e, at place 4, as it does when the f has no brackets. By README.md only `[...]`
  is a hole of any length, and `[f]` is one word.
- *Seen.* `alone=Q` lists place 1. The page has `b] M; y Q`, and calls Q damaged at e. Distance makes
  no difference: y still lands on place 1 when `[f]` is word 19,991. With Genesis 1:1–13 as M, and Q
  as `[...] הנהר ק[רא] ימים וירא אלהים כי טוב [...]`, a variant of verse 10 is published as `ברא] M; הנהר Q`.
- *Worse.* If the variant is a word that the book has earlier, it vanishes. With Q as `[...] b [f] g h`,
  `alone=Q` lists nothing and no choice is needed. Q counts as support for the b at place 1, which is
  inside its hole, against the spec's "a damaged passage never counts as support".

**2. A doubled word is blamed on the manuscripts that don't have it.**
- *Input.* A is `a b c`, B is `a b b c`, and C is `a b c`.
- *Right.* B stands alone at one place. A and C are the same bytes, so neither stands alone, and
  neither differs from an edition that prints `a b c`. That's the answer if C is entered before B.
- *Seen.* `alone=B` lists nothing, so proofreading misses a very common slip. `alone=A` lists place 3,
  and `alone=C` place 1. The draft asks twice. Following A publishes `nothing after a] A; b B C` and
  `b] A B; omitted in C`. Following A at place 3 and C at place 1 prints `a c`, without a word that
  all three have. More correct copies don't help, though sending A again does. Of 450 drawn texts
  with an exact copy of one manuscript added, the copy stood alone in 5.

**3. A hole inside one manuscript's extra passage is closed up, and the editor can't show it.**
- *Input.* A is `a b y z`, and F is `a b c d [...] w x y z`. Follow F in both open passages.
- *Right.* The text is `a b c d [...] w x y z`, or the editor is asked and can choose that. The only
  manuscript with the passage has lost its middle, and the spec tells damage from omission.
- *Seen.* The hole is `agreed` to be nothing, and the text is `a b c d w x y z`, all `attested`,
  though no manuscript has w after d. Only the note `nothing after d] A; damaged in F ([...])` hints
  at it. `own: "[...]"` gets 400, and so does following F across the hole. NOTES.md drops the gap if
  "some manuscript runs across", but A lacks the whole passage.

**4. A fragment of over 1,000 words that fills a hole is scattered over other text.**
- *Input.* In Python, `b = [f"w{n}" for n in random.Random(1).choices(range(12000), [1/(n+3) for n in
  range(12000)], k=20000)]`. A is `b[:8000] + ["[...]"] + b[11000:]`, and F is
  `["[...]"] + b[7950:9450] + ["[...]"]`, each joined by spaces.
- *Right.* F shares 50 words with A and goes on into A's hole, with no disagreement. That's the answer
  for its first 990 words. README.md warned only of a fragment with no rare words, and 4 of those 50
  are in the book just once.
- *Seen.* F is said to omit 1,203 words and to stand alone at 1,787 places, and 79 choices are needed.
  Sending it again changes nothing. Two volumes that share 200 words, `b[:11000] + ["[...]"]` and
  `["[...]"] + b[10800:]`, are laid over each other, with 5,752 omissions and 788 choices. Seeds 2
  and 3 fail too.

**5. A wrong file that has been removed can still block a comment.**
- *Input.* A is `a b`. Enter X as a, then 199 other words, then b, and remove it. Comment on `a b`.
- *Right.* 201, since the collation shows just two places.
- *Seen.* 400, "a comment covers at most 200 places", with or without `at`. Put on the first word
  alone, the comment is published with a quote "which no manuscript legibly has here". It also
  happened by chance, after 5,000 unrelated words were entered in a text of 50 and removed.

### For the owner to decide
These are known or look deliberate. I tried each, and each could hurt a user.
- **A scholar's lone readings don't follow the base,** though the ticket asks for that (NOTES.md's open
  question). The same URL gives the editor and a scholar different lists, and the reply doesn't say
  what was ignored.
- **Nobody can correct an alignment by hand.** With Genesis 1:1–5 and `[...]` as A, and `[...]` and
  1:6–8 as B, the second day is laid over the first, with 8 choices to make.
- **An omission beside any bracket counts as damage.** Against `a b c d e f`, `a [b] f` has no lone
  reading and needs no choice.
- **A base hides real variants from proofreading too.** Under `spelling`, היא for הוא is on neither
  the page nor the editor's default list.
- **A hyphen parts words in a search, but not in the collation.** With `ignore=points`, `כל-הבשר`
  stands alone at two places against `כל־הבשר`.
- **A pointed quote of an unpointed text is called unattested.** The comment is placed by its quote,
  and then the page says: quotes “קְרָא”, which no manuscript legibly has here. This edition prints “קרא”.
- **A comment can be left behind, with no warning to the editor.** That happened when its words were
  printed 58 words away, when a correction moved a repeated quote, and when its manuscript was removed
  and entered in another order. Readers are told "This edition has nothing here".
- **Places run out sooner than README.md warns.** After two unrelated books of 25,000 words had been
  entered and removed, the third was refused.

## 2027-01-09, second review, at 4d12575
I looked where the review above didn't, in the built server. These went wrong nowhere: data from two
earlier versions (their editions and pages stay the same), each data file cut in half, a second server
on one folder, a retry after being removed from a team, bad cursors and huge numbers, and the time of a
search, a comment and 5,000 choices in a book of 30 manuscripts. I drew 2,500 known texts in worn
copies, and 11,000 unchanged resends. Most of the bugs came from those two, and from a paseq.

Manuscripts are entered in the order given, with no base.

### Bugs, worst first
**6. A hole that every manuscript has is closed up, and no choice is asked for.**
- *Input.* A is `a b c [...] i j k`, and B is `a [...] [g] h i j [...]`.
- *Right.* The text is `a b c [...] h i j k`. Both have a hole there, and neither has h after c. NOTES.md
  asks for `[...]` "unless some manuscript runs across without a hole". The gap is printed if the g has
  no brackets.
- *Seen.* The text is `a b c h i j k`, and every passage is `agreed`. Sending either again doesn't help,
  and the editor can't type a gap. It's the same with a partly restored word, as in Genesis 1:1–3.
  - A is `בראשית ברא אלהים את השמים ואת הארץ [...] על פני המים ויאמר אלהים יהי אור ויהי אור`.
  - B is `בראשית ברא אלהים את השמים [...] אל[הים] מרחפת על פני המים ויאמר [...]`.
  - The text has `ואת הארץ מרחפת על פני המים`, with no sign that ten words are lost.

  Unlike in bug 3, no manuscript omits anything. Like bug 1, it needs a restored word.

**7. A variant just after a hole is called an omission, and both readings are printed.**
- *Input.* A is `a b c [...] X g h i j`, and B is `[...] c d e f g h [...]`. Comment on f, and follow A.
- *Right.* The text is `a b c d e X g h i j`, the note is `X] A; f B`, and the comment is explained. That's
  the answer if B is entered first, but README.md says to enter the fullest first. A variant just
  before a hole is paired properly.
- *Seen.* The text is `a b c d e f X g h i j`, and the note is `X] A; omitted in B`. The comment has no
  explanation, and sending either again doesn't help. So it goes in README.md's own verse.
  - S is `ויכל [...] הששי מלאכתו אשר עשה וישבת ביום השביעי`.
  - M is `ויכל אלהים ביום השביעי מלאכתו אשר עשה [...]`.
  - Following S publishes `ביום השביעי הששי`, "on the seventh sixth day".

**8. Sending a manuscript again, unchanged, outdates a choice and strands a comment.**
- *Input.* A is `a b c d`, and B is `a b c c d`. Follow A, and comment on its c, at place 2. Send the
  same A again, which is the only way to change its description. Follow A wherever the draft asks.
- *Right.* No reading has changed, so no choice is needed, and the comment is still on the printed c.
- *Seen.* The choice is `outdated`, and another passage is `open`. The edition prints `a b c d`, but the
  comment covers no word, and readers are told: quotes “c”, the reading of B. This edition has nothing
  here. Correcting A's d to e also takes the comment off its c. In a drawn book of 20,000 words in four
  manuscripts, sending the first again outdated 14 choices. Like bug 2, the short input has a doubled
  word.

**9. A variant just after a paseq takes the paseq's place.**
- *Input.* L is `a ׀ b c`, and Q is `a x c`. Comment on b, and follow Q. Genesis 1:5 has such a paseq.
- *Right.* Q has x for b, so the comment is on x, with: This edition prints “x”. That's the answer
  without the paseq. `alone=Q&ignore=points` lists one place, as a paseq then counts as nothing.
- *Seen.* The comment covers no word, and says "This edition has nothing here". The list has places 1
  and 2. A base that ignores points doesn't mend the comment. With L, then A as `a b c`, Q, and S as
  `a c`, the one variant gets two notes: `x] Q; omitted in A S; ׀ L` and `nothing after x] Q S; b A L`.

**10. A hole that the editor has filled gets a second gap, with no choice needed.**
- *Input.* A is `a [...] z`, and the editor supplies `m n` at place 1. Then B is entered as `a [m] [n] z`,
  or A is corrected to `a [m n] z`.
- *Right.* The text is still `a ⟨m⟩ ⟨n⟩ z`, or the choice is outdated. There's one hole, and it's filled.
- *Seen.* The text is `a [...] ⟨m⟩ ⟨n⟩ z`, and `draft?open=true` lists nothing. The notes set the gap
  against `[m]`, and both of the editor's words against `[n]`.

**11. A quote is called a different reading for lack of an invisible character.**
- *Input.* L has Jerusalem with U+034F between its patah and its hiriq, which is the usual way to keep
  two vowels in order: `"יְרוּשָׁלַ\u034f\u05b4ם"` in JSON. A comment quotes the same without the U+034F.
- *Right.* No explanation. By NOTES.md a quote is another reading if it has a point that the word lacks.
- *Seen.* The comment is placed by its quote, and then the page says that "no manuscript legibly has"
  it, and that the edition prints what looks like the same word.

### For the owner to decide
These follow the written rules, or look deliberate. I tried each, and each could hurt a user.
- **A comment can move to an unrelated word.** M is `a אל b c d e עד f`, S is `a על b c d e אל f`, and S is
  followed. A comment on M's אל goes to the other clause, "which M has in another order". The variant
  that it's about, על, isn't mentioned. Such short words vary often.
- **The wrong file can pass for a correction.** Two unrelated drawn books of 3,000 words, with one
  vocabulary, shared over half of their words. Sending one in place of the other moved 180 of 1,074
  comments. Sending the right one over it brings them back, though narrowed to their quotes. Removing
  the wrong one first leaves all 180 astray.
- **A hole typed as `. . .` is accepted as three legible words,** though `...` is refused.
- **A text entered before commit 4cf4963 can still run two fragments together** after an upgrade. I saw
  that with `a b c d [...] x y z`, `[...] c d e f [...]` and `[...] w x y [...]`, which print `f w`.
