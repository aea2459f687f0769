#!/usr/bin/env python3
"""Takes a book-length text through every route of the built server, and rebuilds each manuscript
from the published JSON by the steps in README.md, with none of the server's code. Then it does
the same with a base, and copies that each spell every word in their own way.

Arguments: the number of manuscripts, the number of comments, and the share of words that differ in
each manuscript. slow/ has a run at the limits.
"""
import json, os, random, subprocess, sys, time, urllib.parse, urllib.request

MANUSCRIPTS, COMMENTS, CHANGED = map(float, sys.argv[1:] or (6, 100, 0.02))
WORDS = 25_000
rng = random.Random(1)
token, slowest = None, {}


def call(label, method, path, body=None):
    headers = {"content-type": "application/json"}
    if token:
        headers["authorization"] = "Bearer " + token
    data = None if body is None else json.dumps(body).encode()
    request = urllib.request.Request(os.environ["URL"] + path, data, headers, method=method)
    started = time.time()
    try:
        with urllib.request.urlopen(request, timeout=120) as reply:
            text = reply.read().decode()
            is_json = "json" in reply.headers.get("content-type", "")
    except urllib.error.HTTPError as e:
        sys.exit(f"{label}: {e.code} {e.read().decode()}")
    slowest[label] = max(slowest.get(label, 0), time.time() - started)
    return json.loads(text) if is_json else text


def pointed_word():
    return "".join(chr(rng.randrange(0x5D0, 0x5EB)) + chr(rng.randrange(0x5B0, 0x5BA)) for _ in range(5))


def copy_of(base):
    """A scribe's copy, with changed, added and missing words, missing lines and holes."""
    words, at = [], 0
    while at < len(base):
        slip = rng.choice("cccccaommh") if rng.random() < CHANGED else None
        words += {None: [base[at]], "c": [pointed_word()], "a": [base[at], pointed_word()], "h": ["[...]"]}.get(slip, [])
        at += rng.randrange(2, 12) if slip in ("o", "h") and CHANGED < 1 else 1
    return "".join(word + rng.choice("         \n") for word in words[:WORDS])


def rebuild(edition, manuscript):
    words = [each["word"] for each in edition["words"]]
    for note in reversed(edition["apparatus"]):
        for variant in note["variants"]:
            if manuscript["siglum"] in variant["manuscripts"]:
                words[note["from"]:note["to"]] = variant["words"]
    spaces = [""] + ["" if word.rstrip("]").endswith("־") else " " for word in words[:-1]] + [""]
    for spacing in manuscript["spacing"]:
        spaces[spacing["before"]] = spacing["text"]
    return "".join(space + word for space, word in zip(spaces, words + [""]))


def follow_m0(text):
    """Makes every choice that's needed, and returns how many that was."""
    made = 0
    while passages := call("draft", "GET", text + "/draft?open=true&limit=5000")["passages"]:
        choices = [{"first": each["first"], "last": each["last"], "follow": "M0"} for each in passages]
        call("choose", "POST", text + "/choices", {"choices": choices})
        made += len(choices)
    return made


def collation(label, text, query=""):
    """Every place that the collation lists, page by page."""
    page = {"next": ""}
    while "next" in page:
        page = call(label, "GET", f"{text}/collation?limit=5000&from={page['next']}{query}")
        yield from page["places"]


def second_stands_alone(place):
    legible = [cell for cell in place["cells"] if cell["state"] != "damaged"]
    return len(legible) > 1 and legible.count(place["cells"][1]) == 1


def without_base():
    global token
    text_id = call("start", "POST", "/texts", {"title": "A long book"})["id"]
    text = "/texts/" + text_id
    vocabulary = [pointed_word() for _ in range(6_000)]
    base = rng.choices(vocabulary, [1 / rank for rank in range(1, 6_001)], k=WORDS)
    sources = {"M0": " ".join(base)} | {f"M{n}": copy_of(base) for n in range(1, int(MANUSCRIPTS))}
    for siglum, source in sources.items():
        call("transcribe", "PUT", f"{text}/manuscripts/{siglum}", {"transcription": source})
    call("remove", "DELETE", text + "/manuscripts/M1")
    call("transcribe", "PUT", text + "/manuscripts/M1", {"transcription": sources["M1"]})
    call("list", "GET", text + "/manuscripts")
    lone = list(collation("alone", text, "&alone=M1"))
    assert lone and lone == list(filter(second_stands_alone, collation("collation", text)))
    assert list(collation("alone", text, "&alone=M1&ignore=spelling"))

    follow_m0(text)

    # M0 came first, so its words' places are numbered as they are.
    assert call("search", "GET", text + "/search?quote=" + urllib.parse.quote(vocabulary[0]))["count"] > 1_000

    # A comment covers at most 200 places, and unlike manuscripts can put more than that in 20 words.
    column = {each["place"]: at for at, each in enumerate(collation("collation", text))}
    ends = [n * 4 + (20 if column[n * 4 + 19] - column[n * 4] < 200 else 10) for n in range(int(COMMENTS))]
    for n, end in enumerate(ends):
        quote = " ".join(base[n * 4:end]) + (" אחר" if n % 2 else "")
        at = {"first": n * 4, "last": end - 1}
        call("comment", "POST", text + "/comments", {"commentator": "Rashi", "quote": quote, "text": "א" * 800, "at": at})
    call("comments", "GET", text + "/comments")
    preview = call("preview", "GET", text + "/preview")
    call("release", "POST", text + "/editions", {"version": preview.pop("version")})

    # A correction puts the first 10,000 words last, and no comment is left without its quote.
    call("reorder", "PUT", text + "/manuscripts/M0", {"transcription": " ".join(base[10_000:] + base[:10_000])})
    for comment in call("comments", "GET", text + "/comments")["comments"][:20:2]:
        found = call("search", "GET", text + "/search?quote=" + urllib.parse.quote(comment["quote"]))["occurrences"]
        assert comment["at"] in [{"first": each["first"], "last": each["last"]} for each in found]

    token = None
    released = f"/editions/{text_id}/1"
    edition = call("edition", "GET", released)
    call("page", "GET", released + "/page")
    assert edition == preview and edition["text"] == sources["M0"]
    for n, comment in enumerate(edition["comments"]):
        assert (comment["from"], comment["to"], "explanation" in comment) == (n * 4, ends[n], n % 2 == 1)
    assert len(edition["comments"]) == COMMENTS and len(edition["manuscripts"]) == MANUSCRIPTS
    for manuscript in edition["manuscripts"]:
        assert rebuild(edition, manuscript) == sources[manuscript["siglum"]]
    assert call("rebuild", "GET", released + "/manuscripts/M1") == sources["M1"]

    # A manuscript is noted about as often as its scribe slipped, so it was aligned well.
    noted = sum(any("M1" in each["manuscripts"] and each["kind"] != "damaged" for each in note["variants"]) for note in edition["apparatus"])
    print(len(edition["apparatus"]), "notes,", noted, "on M1;", {label: round(took, 2) for label, took in slowest.items()})
    assert noted < 3 * CHANGED * WORDS


def respelled(word):
    """The same letters with other points, and perhaps a vav after the first."""
    letters = [letter + chr(rng.randrange(0x5B0, 0x5BA)) for letter in word[::2]]
    return letters[0] + rng.choice(["", "ו"]) + "".join(letters[1:])


def with_base():
    text_id = call("start", "POST", "/texts", {"title": "A long book in many spellings"})["id"]
    text = "/texts/" + text_id
    words = [pointed_word() for _ in range(WORDS)]
    sources = {"M0": " ".join(words)}
    for n in range(1, int(MANUSCRIPTS)):
        sources[f"M{n}"] = " ".join(respelled(word) for word in words[:n * 100] + words[n * 100 + 10:])
    for siglum, source in sources.items():
        call("transcribe", "PUT", f"{text}/manuscripts/{siglum}", {"transcription": source})
    call("base", "PUT", text + "/base", {"manuscripts": list(sources), "ignore": "spelling"})

    # With its spelling ignored, M1 stands alone only in the line that it lacks.
    assert [each["place"] for each in collation("alone", text, "&alone=M1")] == list(range(100, 110))

    # Each copy lacks one line, and nothing else needs a choice or is on the page.
    assert follow_m0(text) == MANUSCRIPTS - 1

    # Sending a book again, to describe it, undoes no choice.
    for siglum in ("M0", "M1"):
        call("resend", "PUT", f"{text}/manuscripts/{siglum}", {"transcription": sources[siglum], "description": "A codex"})
    assert follow_m0(text) == 0
    preview = call("preview", "GET", text + "/preview")
    call("release", "POST", text + "/editions", {"version": preview.pop("version")})
    released = f"/editions/{text_id}/1"
    edition = call("edition", "GET", released)
    assert edition == preview and edition["text"] == sources["M0"]
    assert len(call("page", "GET", released + "/page").split("\nApparatus\n")[1].splitlines()) == MANUSCRIPTS - 1
    for manuscript in edition["manuscripts"]:
        assert rebuild(edition, manuscript) == sources[manuscript["siglum"]]
    assert call("rebuild", "GET", released + "/manuscripts/M1") == sources["M1"]
    call("base", "DELETE", text + "/base")
    print(len(edition["apparatus"]), "notes with a base;", {label: round(took, 2) for label, took in slowest.items()})


def main():
    global token
    editor = call("join", "POST", "/join", {"name": "ann", "password": "a long password"})["token"]
    for run in (without_base, with_base):
        token = editor
        slowest.clear()
        run()


server = subprocess.Popen([os.environ["PROGRAM"]], stdout=subprocess.PIPE)
try:
    server.stdout.readline()
    main()
finally:
    server.terminate()
    server.wait()
