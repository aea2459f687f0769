# A Text and Its Variants

An HTTP service that publishes a text from several manuscripts. Scholars enter transcriptions, the
service aligns them, and the text's editor privately chooses a reading wherever they disagree. A
released edition is public. It has the text, an apparatus that records what every manuscript says,
and the commentaries, with an explanation wherever one quotes a reading that wasn't chosen.

## Running it
`stet build` writes the program to tmp/main. It listens on `HOST` and `PORT` (127.0.0.1:8080), and
keeps its data in the folder `DATA` (data). While it runs, this publishes part of Genesis 2:2:

```sh
url=http://127.0.0.1:8080
field() { python3 -c "import json, sys; print(json.load(sys.stdin)['$1'])"; }
token=$(curl -s $url/join --json '{"name": "ann", "password": "a long password"}' | field token)
api() { curl -s -w '\n' -H "Authorization: Bearer $token" "$@"; }

id=$(api $url/texts --json '{"title": "Genesis 2:2"}' | field id)
text=$url/texts/$id
api -X PUT $text/manuscripts/M --json '{"transcription": "ויכל אלהים ביום השביעי מלאכתו אשר עשה"}'
api -X PUT $text/manuscripts/S --json '{"transcription": "ויכל אלהים ביום הששי מלאכתו אשר עשה"}'
api -X PUT $text/manuscripts/Q --json '{"transcription": "ויכל אלהים ביום [...] אשר עשה"}'
api $text/comments --json '{"commentator": "Rashi", "quote": "ביום השביעי", "text": "What did the world lack? Rest."}'

api "$text/draft?open=true"
api $text/choices --json '{"choices": [{"first": 3, "last": 3, "follow": "S"}]}'
preview=$(api $text/preview) && echo "$preview"
api $text/editions --json "{\"version\": \"$(echo "$preview" | field version)\"}"
curl -s $url/editions/$id/1/page
curl -s $url/editions/$id/1/manuscripts/Q
```

## Transcriptions
Words are separated by white space, or end with a maqaf. Put square brackets around whatever is
damaged: `[...]` is a hole of any length, and `ברא[שית]` is a partly restored word. Begin and end a
fragment with `[...]`, or what it lacks there counts as omitted. Enter the fullest manuscript first.
If a fragment came earlier and is in the wrong place, send it again, and its comments go with it.

Each column of the alignment is a *place*. Its number never changes, so places that were added later
are numbered out of order. Choices and comments name their `first` and `last` places.

## Where words go
Placing is a guess. Sending a manuscript moves no other manuscript's words, so the order in which they
come can matter. These are its rules, and their limits.
- **A restored word, and the words beside it, go where they'd go without its brackets.** So a wrong
  restoration misleads as a wrong word would, and a word beside one still goes to the same word in
  another manuscript, if that's within about 14 words. What's lacking beside it is still damaged.
- **A hole that every manuscript has is printed as `[...]`,** with a place where the editor can supply
  words. A restored word beside a hole joins two fragments only if another manuscript legibly has it
  there.
- **Unlike words on either side of a hole are set against the other manuscripts' words there,**
  whichever came first. So a real omission right beside another manuscript's hole shows as a variant.
  Between two holes, words that match nothing could go anywhere.
- **A manuscript that fits equally well in two ways goes with those that have the same words there.**
  One without holes that has just another's words takes its places, and then neither moves until one is
  corrected. A correct manuscript can still stand alone where one doubles a word and another changes or
  adds a word right beside it.
- **When a manuscript is sent again, the words that weren't touched keep their places unless they fit
  better elsewhere.** A run of words fits better if more of them are matched in other manuscripts, or as
  many are but by more manuscripts, or if it's beside a hole and leaves fewer additions and omissions.
  That can outdate a choice. A correction that reorders words or lines has touched them.
- **A stored text keeps its places until a manuscript is sent.** One that an earlier program placed may
  break these rules, and may even run on across a hole. Sending any manuscript again gives it its gaps,
  and sending a misplaced one moves its words.
- A manuscript of over 1,000 words is placed in blocks, which are cut at its rare words. A cut can be
  wrong if there are few, and a long fragment that fills a hole can be scattered (REVIEWS.md).

## Routes
`POST /join` and `POST /login` take a `name` and a `password`, and return a bearer `token`, which
`POST /logout` ends. Whoever starts a text is its editor, and its *team* is the editor and the
scholars that they add. A list with more to come has `next`, which you send back as `?from=`. An
error has a code in `error`, and a `message`. A write that's sent again with the same
`idempotency-key` header gets its first reply.

| Route | Who | What it does |
|-|-|-|
| `POST /texts` | member | Starts a text, from `{title}` |
| `GET /texts`, `GET /texts/:text` | team | Shows your texts and their teams |
| `POST /texts/:text/scholars` | editor | Adds the member `{name}`. `DELETE …/:id` removes one |
| `PUT /texts/:text/manuscripts/:siglum` | team | Enters or corrects `{transcription, description?}`. Leaving `description` out keeps the old one, and "" clears it. It also has `GET` and `DELETE` |
| `GET /texts/:text/manuscripts` | team | Lists the manuscripts |
| `GET /texts/:text/collation?alone=&ignore=&limit=` | team | Shows what each manuscript has at each place, or only where the one that `alone` names stands alone |
| `GET /texts/:text/search?quote=&skip=` | team | Finds the places that have a quote, 200 at a time |
| `POST /texts/:text/comments` | team | Enters `{commentator, quote, text, at?: {first, last}}`. It needs `at` unless the quote is found just once. `GET` lists them, and `DELETE …/:id` removes one |
| `GET /texts/:text/draft?open=&limit=` | editor | Lists the passages that are `open`, `outdated`, `chosen`, `lost` in every manuscript, or `agreed` by those that are legible |
| `POST /texts/:text/choices` | editor | Saves `{choices, revision?}`. A choice is `{first, last}` with `follow` (a siglum) or `own` (words, or ""). It's refused if the draft's `revision` has passed. `DELETE …/:first` withdraws one |
| `PUT /texts/:text/base` | editor | Sets the base, from `{manuscripts, ignore}`. `DELETE` clears it |
| `GET /texts/:text/preview` | editor | Shows the edition that a release would make, and its `version`, an opaque text |
| `POST /texts/:text/editions` | editor | Releases the next edition, once no passage is open or outdated. If it's sent `{version}`, it's refused with 409 `changed` unless the edition is exactly that preview |
| `GET /editions?text=` | anyone | Lists the released editions |
| `GET /editions/:text/:number` | anyone | Returns an edition as JSON, or with `/page` as plain text |
| `GET /editions/:text/:number/manuscripts/:siglum` | anyone | Rebuilds a transcription from the edition alone |

## The base
A pointed manuscript and an unpointed one differ in every word. To choose only where the wording
differs, set a base, such as `{"manuscripts": ["L", "A"], "ignore": "points"}`. It lists sigla, best
first, and passes over any that you later remove. It's as private as a choice, and the draft, the
preview and the edition show it as `base`.

| `ignore` | Two legible words are *alike* if |
|-|-|
| `points` | They have the same letters, whatever their points, accents and punctuation |
| `spelling` | They do once any ו or י that's neither the first letter nor the last is left out |

A word without letters, such as a lone paseq, counts as nothing. Damage is never alike to anything.

Where a base manuscript is legible, the draft treats alike words as the same, and the edition prints
what the first legible one has. Elsewhere any difference needs a choice. Choices win over the base,
and aren't outdated by a reading that's alike to one that you had seen.

**A base can hide a real variant.** Under `spelling`, הוא and היא are alike, and under `points` so are
דָּבָר and דֶּבֶר. The draft won't ask about them, and the page won't show them, though the JSON has them.
To show one, find its place in the collation and make a choice there, even one that follows the base.
The page then has `1 הוא] L; היא S`, unless another manuscript `reads` or `omits` there.

## Proofreading
A slip in a transcription usually shows as a reading that no other manuscript shares.
`collation?alone=Q` lists just the places where Q *stands alone*: it's legible, so is at least one
other manuscript, and no other legible one has what Q has. A plain omission counts as a reading, and
damage doesn't. `limit` counts the listed places, and `from` may be any place.

`ignore` is `nothing`, which compares words byte for byte, or `points` or `spelling`, which compare
them as a base does, at every place. If the editor leaves it out, it's what the base ignores, or
`nothing` if there's no base. **If a scholar leaves it out, it's always `nothing`,** because the base
is private. An unknown siglum gets 400, and so does any other `ignore` that comes with `alone`.

## An edition
- `words` are each marked `attested`, `editor` or `gap`. In `text`, the editor's own are in ⟨ ⟩.
- A note in `apparatus` covers the words from `from` up to `to`, counting from 0. It has the sigla
  that `support` them, and `variants`, whose `kind` is `reads`, `omits`, `damaged`, or `spells` if
  the base makes their words alike to the printed ones. A note with no support is on a gap or on a
  reading of the editor's. Outside the draft's passages, each place with a spelling has its own note.
- Each of the `comments` has `from` and `to` too, and may have an `explanation`.

To rebuild a manuscript, replace each note's words with those of the variant that lists it, if any.
Put a space between words, except after a maqaf (or a maqaf and `]`). Where the manuscript's
`spacing` has an entry, use its `text` instead, `before` that word of the manuscript.

The page has ten words to a line, and its notes and comments begin with their line's number. If the
first word that a note cites is in its line more than once, its count there follows it, as in
`1 a 2°] A; x B`. Four spaces follow each line break that someone typed in a title, a description, a
commentator, a quote or a comment, while the JSON has the text as typed. Editions that were released
before these two rules keep their pages as they were.

The page names any base after the manuscripts, and leaves off a note that has only spellings. Another
note gives just their sigla, as in `1 וְאָמַר] L (A B); ואומרה Q`. But a note on a choice prints them in
full if it has no `reads` or `omits` variant, and so does any note that no manuscript supports, as in
`1 ⟨וָאֹמַר⟩] editor; וְאָמַר L; ואומרה Q`. An edition that was released with `editor (L)` keeps that.

## When a comment's words move
**In an edition.** If a comment's quote isn't printed at its places, the service takes the
manuscripts that legibly have it there. It looks for the quote in the 20 printed words on either
side, at a spot where none of those manuscripts has it and at least one of them is undamaged. If
there's exactly one such spot, the comment goes on those words, and its explanation names those
manuscripts as having them in another order. So a comment stays at its places if any of its quote
has moved further than that, if there are two such spots, or if it quotes no manuscript.

**In a correction.** If a correction leaves no manuscript with the quote at the comment's places, and
the corrected manuscript has the quote exactly once both before and after, the comment moves there,
however far that is. Only legible words count, and they're compared by their letters. So a comment
may be left behind by a reordered line if its quote is repeated, damaged or reworded, or wasn't at
its places to begin with. No comment moves if the two versions share less than half of their words, in
any order, since that's probably the wrong file.

## Warnings
- **Correct a manuscript by sending it again.** If you remove it and enter it afresh, its words may
  land in other places, and their comments don't follow them.
- **Places are never freed.** After three different books have been entered and removed, a text can
  refuse a fourth as over its limit, and has to be started again.
- **Keep sigla short.** Every note lists every siglum, and a release of over 64 MB is refused with 413.
  A whole book in 30 manuscripts that differ in every word is over that if its sigla have 60 bytes.
- **One member's use isn't limited.** Anyone who joins can add any member to a team, and can store
  gigabytes. With 2,000 comments that each come to span a whole book, a preview takes 15 seconds and
  1 GB, and then fails.

## What's checked
The numbers are those of the rules in NOTES.md. The proofs are about calls that return. They assume
that the store works as its authors say, and they stop short of the JSON that's sent.

Two gaps run through the rules below.
- **That words land in the right places isn't proved.** Each rule takes the places as they are. A
  misplaced word can give a false note, false support or a false lone reading, or hide a real one.
  The rules in "Where words go" (10 to 12) are only tested, on drawn histories and on all small cases
  of a few kinds, in src/collation.tests and src/model.tests.
- **Where a passage ends is only tested,** unless a choice sets it. The rules about an edition are
  proved of whole passages, and a manuscript that's damaged anywhere in one has no say in its reading.

**Proved**
- *Transcriptions (1, 2).* An accepted transcription's words and spacing spell it exactly. A word is
  damaged just if it opens a bracket or starts inside one, and no word has ⟨ or ⟩. Where words are
  split, and which transcriptions are accepted, are only tested.
- *Alignment (1, 5).* Aligning a manuscript gives each word a place of its own, in order, and keeps
  the earlier places in their order. That the routes store this is only tested.
- *Rebuilding (1).* Every edition that's built gives back each of its manuscripts, byte for byte.
- *Damage (2).* A damaged word makes the empty places on either side of it damaged, and no other
  empty place is. A note lists a manuscript as support only if it's undamaged in the passage and has
  exactly the printed words. Every other manuscript is listed with its words, and damage is never
  called an omission or a spelling. Outside the notes, every manuscript legibly has the printed words.
  That the text has `[...]` between fragments that nothing joins is only tested. It has none for a
  hole inside a passage that another manuscript omits (REVIEWS.md).
- *The editor's words (3).* Each word of an edition is marked as the editor's, or is a `[...]` marked
  as a gap, or is a legible word of some transcription. In a passage, a word is the editor's exactly
  if no manuscript has it legibly there. `text` and the page's numbered lines have ⟨ ⟩ round each
  of the editor's words. That the page's notes and explanations have them too is only tested.
- *Choices (4).* Following a manuscript takes exactly its words in those places, and is refused if
  it's damaged there. An edition prints each choice's words in its places. Elsewhere it prints only a
  gap, what the legible manuscripts agree on, or what the base settles, so any other disagreement
  stops a release. So does a choice, if an undamaged manuscript has a reading there that the editor
  hadn't seen, even in an alike form, or if none still has the reading that it followed. These are
  only tested: noticing new words in a partly damaged manuscript or beside the editor's own, and that
  the routes save the choice that was sent and replace those that it overlaps.
- *The base (8).* In a passage with no choice, an edition prints the words of the first base
  manuscript that's undamaged there, and every undamaged manuscript's words are alike to them. If the
  base's are all damaged, every undamaged manuscript has exactly the printed words. A passage is open
  only if two readings differ in a way that the base doesn't settle. A variant is `spells` just if
  it's legible, and alike to the printed words without being the same. These are only tested: which
  words are alike, which passages the draft lists, and passing over a removed manuscript.
- *Lone readings (9).* A page lists just the first `limit` places from its start where the manuscript
  stands alone, in order, and `next` is the one after them, if any. A manuscript never stands alone
  where it's damaged, and a damaged one never keeps another from standing alone. These are only
  tested: which words are alike, that `next` leads back to its place, the cells that are shown, and
  that the route takes the right manuscript and the right `ignore`.
- *Privacy (4).* Making or withdrawing a choice or a base changes no GET's reply or refusal, other
  than an editor's draft and preview of their own text. A base also changes its editor's list of lone
  readings, but only if `ignore` is left out. That covers the routes listed in src/privacy.stet, and
  not their timing. That writes reveal nothing, and that one text's choices don't show in another's
  draft, are only tested.
- *Where comments go (5).* An edition has each comment that it's built from, on just the words that
  are printed for its places, unless it has moved to its quote. It moves at most 20 words, and only
  to a spot that "When a comment's words move" allows. A word that's taken from a manuscript is
  printed for the place where that manuscript has it. The words of a reading that no manuscript has
  are only proved to stay in order within their choice. These are only tested: which places those
  get, that a comment moves whenever it should and covers just its quote, and moving it in a correction.
- *Explanations (5).* A comment has an explanation exactly if its quote isn't among the words printed
  for its places. The explanation's two lists name just the manuscripts that have the quote there, and
  the others that are damaged there. Its sentence, which is all that the page shows of it, is only
  tested. So are splitting a quote into words, comparing two spellings, and searching.
- *Changes (4, 6).* No route changes or removes a released edition. Only a text's team changes its
  manuscripts and comments, and only its editor its team list, choices, base and editions. A change
  to the choices or the base changes nothing else. That one scholar can't change what another entered
  is only tested.
- *Reading.* A text's manuscripts and comments are read only after a check that a member is on its
  team, and its choices and base only after a check for its editor. That each route checks the member
  who is really calling is only tested.

**Checked at run time.** That the guess at a manuscript's places keeps its words in order is checked
each time one is sent, and the proof about alignment relies on that. Each draft, preview and release
checks that the stored places are in order and that no two stored choices overlap, and the proofs
about an edition rely on that. As a second line of defense, each manuscript is rebuilt and compared
before a preview or a release, and the rules on changes are checked at each change.

**Only tested,** besides what's named above: that the routes build an edition from all of a text's
rows, the JSON, the rest of the page, that an earlier release keeps its page (6), and retries,
crashes and races. So is a release that names a preview (7), which compares a SHA-256 hash of the
edition that it's about to store with the `version`. Drawn histories of manuscripts, choices, bases
and comments are compared with a plain model, in src/model.tests and src/desk.tests, and so are their
lone readings, in src/main.tests.
test/largest.py runs a book of 25,000 words through the built program. slow/limits.sh does so with
30 manuscripts and 5,000 comments, where a release takes 1 to 4 seconds and the server up to 700 MB.
With a base and another spelling of every word in every manuscript, it takes up to 7 seconds and 800 MB.
If every comment covers 200 places and needs an explanation, it takes over 10 seconds.
