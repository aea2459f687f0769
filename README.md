# A Text and Its Variants

An HTTP service that publishes a text from several manuscripts. Scholars enter transcriptions, the
service aligns them, and the text's editor privately chooses a reading wherever they disagree. A
released edition is public. It has the text, an apparatus that records what every manuscript says,
and the commentaries, with an explanation wherever one quotes a reading that wasn't chosen.

## Running it
`stet build` writes the program to tmp/main. It listens on `HOST` and `PORT` (127.0.0.1:8080), and
keeps its data in the folder `DATA` (data). While it runs, this publishes part of Genesis 2:2:

```sh
url=http://127.0.0.1:8080
field() { python3 -c "import json, sys; print(json.load(sys.stdin)['$1'])"; }
token=$(curl -s $url/join --json '{"name": "ann", "password": "a long password"}' | field token)
api() { curl -s -w '\n' -H "Authorization: Bearer $token" "$@"; }

id=$(api $url/texts --json '{"title": "Genesis 2:2"}' | field id)
text=$url/texts/$id
api -X PUT $text/manuscripts/M --json '{"transcription": "ויכל אלהים ביום השביעי מלאכתו אשר עשה"}'
api -X PUT $text/manuscripts/S --json '{"transcription": "ויכל אלהים ביום הששי מלאכתו אשר עשה"}'
api -X PUT $text/manuscripts/Q --json '{"transcription": "ויכל אלהים ביום [...] אשר עשה"}'
api $text/comments --json '{"commentator": "Rashi", "quote": "ביום השביעי", "text": "What did the world lack? Rest."}'

api "$text/draft?open=true"
api $text/choices --json '{"choices": [{"first": 3, "last": 3, "follow": "S"}]}'
api -X POST $text/editions
curl -s $url/editions/$id/1/page
curl -s $url/editions/$id/1/manuscripts/Q
```

## Transcriptions
Words are separated by white space, or end with a maqaf. Put square brackets around whatever is
damaged: `[...]` is a hole of any length, and `ברא[שית]` is a partly restored word. Begin and end a
fragment with `[...]`, or what it lacks there counts as omitted. Enter the fullest manuscript first.
If a fragment came earlier and is in the wrong place, send it again.

Each column of the alignment is a *place*. Its number never changes, so places that were added later
are numbered out of order. Choices and comments name their `first` and `last` places.

## Routes
`POST /join` and `POST /login` take a `name` and a `password`, and return a bearer `token`, which
`POST /logout` ends. Whoever starts a text is its editor, and its *team* is the editor and the
scholars that they add. A list with more to come has `next`, which you send back as `?from=`. An
error has a code in `error`, and a `message`.

| Route | Who | What it does |
|-|-|-|
| `POST /texts` | member | Starts a text, from `{title}` |
| `GET /texts`, `GET /texts/:text` | team | Shows your texts and their teams |
| `POST /texts/:text/scholars` | editor | Adds the member `{name}`. `DELETE …/:id` removes one |
| `PUT /texts/:text/manuscripts/:siglum` | team | Enters or corrects `{transcription, description?}`. It also has `GET` and `DELETE` |
| `GET /texts/:text/manuscripts` | team | Lists the manuscripts |
| `GET /texts/:text/collation?limit=` | team | Shows what each manuscript has at each place |
| `GET /texts/:text/search?quote=&skip=` | team | Finds the places that have a quote, 200 at a time |
| `POST /texts/:text/comments` | team | Enters `{commentator, quote, text, at?: {first, last}}`. It needs `at` unless the quote is found just once. `GET` lists them, and `DELETE …/:id` removes one |
| `GET /texts/:text/draft?open=&limit=` | editor | Lists the passages that are `open`, `outdated`, `chosen`, `lost` in every manuscript, or `agreed` by those that are legible |
| `POST /texts/:text/choices` | editor | Saves `{choices, revision?}`. A choice is `{first, last}` with `follow` (a siglum) or `own` (words, or ""). It's refused if the draft's `revision` has passed. `DELETE …/:first` withdraws one |
| `GET /texts/:text/preview` | editor | Shows the edition that a release would make |
| `POST /texts/:text/editions` | editor | Releases the next edition, once no passage is open or outdated |
| `GET /editions?text=` | anyone | Lists the released editions |
| `GET /editions/:text/:number` | anyone | Returns an edition as JSON, or with `/page` as plain text |
| `GET /editions/:text/:number/manuscripts/:siglum` | anyone | Rebuilds a transcription from the edition alone |

## An edition
- `words` are each marked `attested`, `editor` or `gap`. In `text`, the editor's own are in ⟨ ⟩.
- A note in `apparatus` covers the words from `from` up to `to`, counting from 0. It has the sigla
  that `support` them, and `variants`, whose `kind` is `reads`, `omits` or `damaged`. A note with no
  support is on a gap or on a reading of the editor's.
- Each of the `comments` has `from` and `to` too, and may have an `explanation`.

To rebuild a manuscript, replace each note's words with those of the variant that lists it, if any.
Put a space between words, except after a maqaf (or a maqaf and `]`). Where the manuscript's
`spacing` has an entry, use its `text` instead, `before` that word of the manuscript.

## What's checked
**Proved**
- A word that's read as damaged makes the empty places on either side of it damaged, and no other
  empty place is. A passage with any damage is damaged for that manuscript.
- A note lists a manuscript as support only if it's undamaged in the passage and has exactly the
  printed words. Every other manuscript is listed with its words, and damage is never called an
  omission.
- In a passage, a word of the reading is marked as the editor's exactly if no undamaged manuscript
  has it there.
- A passage's reading is settled without a choice only if its legible manuscripts agree. A choice
  stops counting if there's a legible reading that it didn't record, or if it followed a manuscript
  and none legibly has it any longer.
- No route changes or removes a released edition.
- Manuscripts and comments are read only by naming a member of the text's team, and choices only by
  naming its editor. That each route names its caller is only tested.

**Checked at run time.** Before an edition is previewed or released, each manuscript is rebuilt from
it and compared with its transcription, byte for byte. Each change is checked to be by the text's
team, or for its team list, choices and editions, by its editor.

**Only tested:** reading brackets, the quality of the alignment, dividing the text into passages and
putting them together, everything about comments, the JSON and the page, and crashes and races.
test/largest.py runs a book of 25,000 words through the built program. slow/limits.sh does so with
30 manuscripts and 5,000 comments, where a release takes 1 to 4 seconds and the server up to 700 MB.
