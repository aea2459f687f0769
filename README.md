# A Text and Its Variants

This is an HTTP service for a library that publishes a text from several manuscripts. Scholars enter
their transcriptions, and the service lines them up word by word. Wherever they disagree, the text's
editor privately chooses what to print, and then releases an edition that anyone can read.

An edition has the text, an *apparatus* of notes on what every other manuscript says, and the
commentaries. If a commentator quotes a reading that the editor didn't choose, the edition explains
that. It tells damage from omission, marks each word that's in no manuscript as the editor's own, and
has all that's needed to rebuild every transcription exactly.

## Publishing a text
Build the server and start it. It listens on `HOST` and `PORT` (127.0.0.1 and 8080), and keeps its
data in the folder `DATA` (data).

```sh
stet build
tmp/main
```

In another shell, this publishes part of Genesis 2:2 from three manuscripts. It needs python3, and
curl 7.82 or later. To run it again, join under another name.

```sh
url=http://127.0.0.1:8080
field() { python3 -c "import json, sys; print(json.load(sys.stdin)['$1'])"; }
token=$(curl -s $url/join --json '{"name": "ann", "password": "a long password"}' | field token)
api() { curl -s -w '\n' -H "Authorization: Bearer $token" "$@"; }

# Start a text, and enter its manuscripts and a comment.
id=$(api $url/texts --json '{"title": "Genesis 2:2"}' | field id)
text=$url/texts/$id
api -X PUT $text/manuscripts/M --json '{"transcription": "ויכל אלהים ביום השביעי מלאכתו אשר עשה"}'
api -X PUT $text/manuscripts/S --json '{"transcription": "ויכל אלהים ביום הששי מלאכתו אשר עשה"}'
api -X PUT $text/manuscripts/Q --json '{"transcription": "ויכל אלהים ביום [...] אשר עשה"}'
api $text/comments --json '{"commentator": "Rashi", "quote": "ביום השביעי", "text": "What did the world lack? Rest."}'

# The draft has one open passage, at place 3. Follow S there.
api "$text/draft?open=true"
api $text/choices --json '{"choices": [{"first": 3, "last": 3, "follow": "S"}]}'

# Read the preview, release exactly that, and read the edition's page.
preview=$(api $text/preview) && echo "$preview"
api $text/editions --json "{\"version\": \"$(echo "$preview" | field version)\"}"
curl -s $url/editions/$id/1/page
```

The last command prints this:

```text
Genesis 2:2

1 ויכל אלהים ביום הששי מלאכתו אשר עשה

Manuscripts
M
Q
S

Apparatus
1 הששי] S; השביעי M; damaged in Q ([...])
1 מלאכתו] M S; damaged in Q

Commentary
1 Rashi, “ביום השביעי”: What did the world lack? Rest.
  Rashi quotes “ביום השביעי”, the reading of M. This edition prints “ביום הששי”. Damaged here: Q.
```

## The words that the service uses
- A *siglum* is a manuscript's short name, such as M. Its plural is *sigla*.
- The *collation* is a table with a row for each manuscript, in which words that correspond are in the
  same column.
- A *place* is one of those columns. Its number never changes, so places that were added later are
  numbered out of order. Choices and comments name their `first` and `last` places.
- A *passage* is a run of places that's settled as a whole, and has at most one note. One starts where
  the manuscripts differ or one is damaged, and goes on for as long as they fall into the same groups.
  So a line that one manuscript omits is one passage. The places of a choice are always one passage.
- A *reading* is the words that a manuscript has in a passage, or that the editor gives it.
- The *draft* is the editor's private list of the passages.

## Entering manuscripts
Words are separated by white space, or end with a maqaf (the Hebrew hyphen). Put square brackets around
whatever is damaged: `[...]` is a *hole* of any length, and `ברא[שית]` is a partly restored word. Begin
and end a fragment with `[...]`, or what it lacks there counts as omitted.

Enter the fullest manuscript first. If a fragment came earlier and is in the wrong place, send it
again, and its comments go with it. **Correct a manuscript by sending it again,** too. If you remove it
and enter it afresh, its words may land in other places, and their comments don't follow them.

## Choosing readings
A choice either follows one manuscript or gives the editor's own words. An edition can be released once
no passage of the draft is `open` or `outdated`.

| A passage is | If |
|-|-|
| `open` | The legible manuscripts disagree, and the editor hasn't chosen |
| `chosen` | The editor has chosen |
| `outdated` | The manuscripts have changed there since the choice, so it has to be made again or withdrawn |
| `agreed` | The legible manuscripts agree, though another may be damaged there |
| `lost` | Every manuscript is damaged there, so the text has `[...]` unless the editor supplies words |

## Routes
`POST /join` and `POST /login` take a `name` and a `password`, and return a bearer `token`, which
`POST /logout` ends. Whoever starts a text is its editor, and its *team* is the editor and the
scholars that they add. A list with more to come has `next`, which you send back as `?from=`. An
error has a code in `error`, and a `message`. A write that's sent again with the same
`idempotency-key` header gets its first reply.

| Route | Who | What it does |
|-|-|-|
| `POST /texts` | member | Starts a text, from `{title}` |
| `GET /texts`, `GET /texts/:text` | team | Shows your texts and their teams |
| `POST /texts/:text/scholars` | editor | Adds the member `{name}`. `DELETE …/:id` removes one |
| `PUT /texts/:text/manuscripts/:siglum` | team | Enters or corrects `{transcription, description?}`. Leaving `description` out keeps the old one, and "" clears it. It also has `GET` and `DELETE` |
| `GET /texts/:text/manuscripts` | team | Lists the manuscripts |
| `GET /texts/:text/collation?alone=&ignore=&limit=` | team | Shows what each manuscript has at each place, or only where the one that `alone` names stands alone |
| `GET /texts/:text/search?quote=&skip=` | team | Finds the places that have a quote, 200 at a time |
| `POST /texts/:text/comments` | team | Enters `{commentator, quote, text, at?: {first, last}}`. It needs `at` unless the quote is found just once. `GET` lists them, and `DELETE …/:id` removes one |
| `GET /texts/:text/draft?open=&limit=` | editor | Lists the passages, or with `open=true` just those that need a choice |
| `POST /texts/:text/choices` | editor | Saves `{choices, revision?}`. A choice is `{first, last}` with `follow` (a siglum) or `own` (words, or ""). It's refused if the draft's `revision` has passed. `DELETE …/:first` withdraws one |
| `PUT /texts/:text/base` | editor | Sets the base, from `{manuscripts, ignore}`. `DELETE` clears it |
| `GET /texts/:text/preview` | editor | Shows the edition that a release would make, and its `version`, an opaque text |
| `POST /texts/:text/editions` | editor | Releases the next edition, once no passage is open or outdated. If it's sent `{version}`, it's refused with 409 `changed` unless the edition is exactly that preview |
| `GET /editions?text=` | anyone | Lists the released editions |
| `GET /editions/:text/:number` | anyone | Returns an edition as JSON, or with `/page` as plain text |
| `GET /editions/:text/:number/manuscripts/:siglum` | anyone | Rebuilds a transcription from the edition alone |

## The base
A pointed manuscript and an unpointed one differ in every word. To choose only where the wording
differs, set a base, such as `{"manuscripts": ["L", "A"], "ignore": "points"}`. It lists sigla, best
first, and passes over any that you later remove. It's as private as a choice, and the draft, the
preview and the edition show it as `base`.

| `ignore` | Two legible words are *alike* if |
|-|-|
| `points` | They have the same letters, whatever their points, accents and punctuation |
| `spelling` | They do once any ו or י that's neither the first letter nor the last is left out |

A word without letters, such as a lone paseq, counts as nothing. Damage is never alike to anything.

Where a base manuscript is legible, the draft treats alike words as the same, and the edition prints
what the first legible one has. Elsewhere any difference needs a choice. Choices win over the base,
and aren't outdated by a reading that's alike to one that you had seen.

**A base can hide a real variant.** Under `spelling`, הוא and היא are alike, and under `points` so are
דָּבָר and דֶּבֶר. The draft won't ask about them, and the page won't show them, though the JSON has them.
To show one, find its place in the collation and make a choice there, even one that follows the base.
The page then has `1 הוא] L; היא S`, unless another manuscript `reads` or `omits` there.

## Proofreading
A slip in a transcription usually shows as a reading that no other manuscript shares.
`collation?alone=Q` lists just the places where Q *stands alone*: it's legible, so is at least one
other manuscript, and no other legible one has what Q has. A plain omission counts as a reading, and
damage doesn't. `limit` counts the listed places, and `from` may be any place.

`ignore` is `nothing`, which compares words byte for byte, or `points` or `spelling`, which compare
them as a base does, at every place. If the editor leaves it out, it's what the base ignores, or
`nothing` if there's no base. **If a scholar leaves it out, it's always `nothing`,** because the base
is private. An unknown siglum gets 400, and so does any other `ignore` that comes with `alone`.

## An edition
- `words` are each marked `attested`, `editor` or `gap`. In `text`, the editor's own are in ⟨ ⟩.
- A note in `apparatus` covers the words from `from` up to `to`, counting from 0. It has the sigla
  that `support` them, and `variants`, whose `kind` is `reads`, `omits`, `damaged`, or `spells` if
  the base makes their words alike to the printed ones. A note with no support is on a gap or on a
  reading of the editor's. Outside the draft's passages, each place with a spelling has its own note.
- Each of the `comments` has `from` and `to` too, and may have an `explanation`.

To rebuild a manuscript, replace each note's words with those of the variant that lists it, if any.
Put a space between words, except after a maqaf (or a maqaf and `]`). Where the manuscript's
`spacing` has an entry, use its `text` instead, `before` that word of the manuscript.

The page has ten words to a line, and its notes and comments begin with their line's number. If the
first word that a note cites is in its line more than once, its count there follows it, as in
`1 a 2°] A; x B`. Four spaces follow each line break that someone typed in a title, a description, a
commentator, a quote or a comment, while the JSON has the text as typed. Editions that were released
before these two rules keep their pages as they were.

The page names any base after the manuscripts, and leaves off a note that has only spellings. Another
note gives just their sigla, as in `1 וְאָמַר] L (A B); ואומרה Q`. But a note on a choice prints them in
full if it has no `reads` or `omits` variant, and so does any note that no manuscript supports, as in
`1 ⟨וָאֹמַר⟩] editor; וְאָמַר L; ואומרה Q`. An edition that was released with `editor (L)` keeps that.

## When a comment's words move
**In an edition.** If a comment's quote isn't printed at its places, the service takes the
manuscripts that legibly have it there. It looks for the quote in the 20 printed words on either
side, at a spot where none of those manuscripts has it and at least one of them is undamaged. If
there's exactly one such spot, the comment goes on those words, and its explanation names those
manuscripts as having them in another order. So a comment stays at its places if any of its quote
has moved further than that, if there are two such spots, or if it quotes no manuscript.

**In a correction.** If a correction leaves no manuscript with the quote at the comment's places, and
the corrected manuscript has the quote exactly once both before and after, the comment moves there,
however far that is. Only legible words count, and they're compared by their letters. So a comment
may be left behind by a reordered line if its quote is repeated, damaged or reworded, or wasn't at
its places to begin with. No comment moves if the two versions share less than half of their words, in
any order, since that's probably the wrong file.

## Where words go
Which place a word gets is the service's guess. Sending a manuscript moves no other manuscript's
words, so the order in which they come can matter. The guess follows these rules.
- **A restored word, and the words beside it, go where they'd go without its brackets.** So a wrong
  restoration misleads as a wrong word would, and a word beside one still goes to the same word in
  another manuscript, if that's within about 14 words. What's lacking beside it is still damaged.
- **A hole that every manuscript has is printed as `[...]`,** with a place where the editor can supply
  words. A restored word beside a hole joins two fragments only if another manuscript legibly has it
  there.
- **Unlike words on either side of a hole are set against the other manuscripts' words there,**
  whichever came first. So a real omission right beside another manuscript's hole shows as a variant.
  Between two holes, words that match nothing could go anywhere.
- **A manuscript that fits equally well in two ways goes with those that have the same words there.**
  One without holes that has just another's words takes its places, and then neither moves until one is
  corrected. A correct manuscript can still stand alone where one doubles a word and another changes or
  adds a word right beside it.
- **When a manuscript is sent again, the words that weren't touched keep their places unless they fit
  better elsewhere.** A run of words fits better if more of them are matched in other manuscripts, or as
  many are but by more manuscripts, or if it's beside a hole and leaves fewer additions and omissions.
  That can outdate a choice. A correction that reorders words or lines has touched them.
- **A stored text keeps its places until a manuscript is sent.** One that an earlier program placed may
  break these rules, and may even run on across a hole. Sending any manuscript again gives it its gaps,
  and sending a misplaced one moves its words.
- A manuscript of over 1,000 words is placed in blocks, which are cut at its rare words. A cut can be
  wrong if there are few.

## Limits and known faults
NOTES.md lists the limits on sizes, such as 30 manuscripts of 25,000 words for a text.

**In placing words**
- Nobody can correct a placing by hand.
- A fragment of over 1,000 words, or a second volume, can be scattered over other text if it mostly
  fills a hole. Fragments of different parts can be laid over each other if they share a word.
- A variant just after a paseq can take the paseq's place, and not that of the word that it replaces.
- A hole that's typed as `. . .` is taken for three legible words.

**In an edition's gaps**
- A hole inside a passage that another manuscript omits is closed up, so the text has no `[...]` there.
- A hole that the editor has filled can get a second gap when a restoration of it is entered.

**In comments**
- A pointed quote of an unpointed text is explained as another reading. So is a quote that lacks only
  the invisible character U+034F.
- A comment can move to the same short word in another clause.

**In sizes**
- Places are never freed. Those that a wrong file leaves behind when it's removed still count towards
  the 200 that a comment may cover. After two different books have been entered and removed, a text can
  refuse a third, and has to be started again.
- Keep sigla short. Every note lists every siglum, and a release of over 64 MB is refused with 413. A
  whole book in 30 manuscripts that differ in every word is over that if its sigla have 60 bytes.
- With 30 whole books and 5,000 comments, a release takes 1 to 4 seconds and the server up to 700 MB.
  With a base and another spelling of every word in every manuscript, it takes up to 7 seconds and
  800 MB. If every comment covers 200 places and needs an explanation, it takes over 10 seconds.
- One member's use isn't limited. Anyone who joins can add any member to a team, and can store
  gigabytes. With 2,000 comments that each come to span a whole book, a preview takes 15 seconds and
  1 GB, and then fails.

## What's proved, and what's only tested
A proof covers every input for which the code returns, while a test tries some. The proofs assume that
the store works as its authors say, and they stop short of the JSON that's sent. They also take the
places and the passages as they find them. **That words land in the right places, and where a passage
ends, are only tested.** A misplaced word can give a false note or lone reading, or hide a real one.

**These are proved.**
- Every edition gives back each of its transcriptions, byte for byte.
- Placing a manuscript gives each word a place of its own, in order, and keeps the earlier places in
  their order. No step of that rests on a check at run time.
- A manuscript is damaged just at its bracketed words, and at the empty places beside them.
- A manuscript supports a passage only if it's undamaged there and has exactly the printed words. Every
  other is listed with its words, and damage is never called an omission or a spelling. Outside the
  notes, every manuscript legibly has the printed words.
- Apart from a gap, a word is marked as the editor's exactly if no manuscript has it legibly in that
  passage. It then has ⟨ ⟩ round it in `text` and in the page's numbered lines.
- An edition prints each choice's words in its places. Elsewhere it prints only a gap, what the legible
  manuscripts agree on, or the first legible base manuscript if all the legible ones are alike to it.
  A damaged manuscript can't be followed. A choice stops a release if an undamaged manuscript has a
  reading there that the editor hadn't seen in any alike form, or if none still has what it followed.
- A list of lone readings has just the next places where the manuscript stands alone. Damage never
  stands alone, and never keeps another reading company.
- Each comment is on just the words that are printed for its places, unless it has moved to its quote
  as "When a comment's words move" allows. It has an explanation exactly if its quote isn't printed for
  its places, and that lists the right manuscripts as having the quote or being damaged.
- A choice or a base changes no GET's reply, other than an editor's own drafts and previews, and their
  lone readings if they leave out `ignore`. That covers the routes in src/privacy.stet, but not timing.
- No route changes or removes a released edition. Only a text's team changes its manuscripts and
  comments, and only its editor changes its team, choices and base, or releases it. Manuscripts and
  comments are read only after a check for the team, and choices and the base after one for the editor.

**These are only tested.**
- The tests check where words are split, which words are alike, which transcriptions are accepted, the
  rules in "Where words go", and that the text has `[...]` between fragments that nothing joins.
- For choices, they check which passages the draft lists, that a new choice replaces those that it
  overlaps, and that new words in a partly damaged manuscript, or beside the editor's own, outdate it.
- For comments, they check searching, comparing a quote's words, which places the editor's own words
  stand for, that a comment moves whenever it should, and its explanation's sentence.
- For the routes, they check that each stores what was sent, answers from all that's stored for the
  right text, and checks the member who is really calling. They also check that one scholar can't change
  what another entered, that writes reveal no choice, and that a release is the preview that it names.
- They check the JSON, paging, the rest of the page, that an old page stays the same, and retries,
  crashes and races. They compare drawn histories of a text with a plain model, and run a book of 25,000
  words through the built server.

**Two things are checked as the server runs,** and the proofs about an edition rely on them: that the
stored places are in order, and that no two stored choices overlap. As a second line of defense, each
manuscript is rebuilt before a preview or a release, and each change is checked against who may make it.

## Working on it
`stet prove --thorough` and `stet test --thorough --scripts` run the proofs and the tests.
`slow/limits.sh tmp/main` runs the largest texts, which takes a few minutes. NOTES.md has the rules that
must always hold and the finer ones, and AGENTS.md says where things are in the code.
