// What the tests of the routes share. They run the real server on a simulated network, disk and
// clock, and call it through these.
import json
import server/scenarios { Reply, TestClient, anonymous, as_user }
import ./main

pub fn with_server(scenario: fn()) { scenarios.run(main.main, scenario) }

pub fn sign_up(name: Str) -> TestClient {
  as_user(name).with_login(anonymous().post("/join", "name={name}&password={name}+password", :form))
}

// Returns the new text's id.
pub fn start_text(editor: TestClient, title: Str = "Genesis") -> Text {
  editor.post("/texts", json.object().put("title", title).finish()).text_at("id")
}

// Returns the scholar's id.
pub fn add_scholar(editor: TestClient, text: Str, name: Str) -> Text {
  reply = editor.post("/texts/{text}/scholars", json.object().put("name", name).finish())
  reply.text_at("scholars.{reply.int_at("scholars.size") - 1}.id")
}

pub fn transcribe(scholar: TestClient, text: Str, siglum: Str, source: Str) -> Reply {
  body = json.object().put("transcription", source).finish()
  scholar.put("/texts/{text}/manuscripts/{siglum}", body)
}

pub fn describe(scholar: TestClient, text: Str, source: Str, description: Str) -> Reply {
  body = json.object().put("transcription", source).put("description", description).finish()
  scholar.put("/texts/{text}/manuscripts/A", body)
}

// Starts a text whose manuscripts are each called by one of the letters.
pub fn text_with(editor: TestClient, sources: [Str], sigla: Str = "ABCDEFGH") -> Text {
  id = start_text(editor)
  for at, source in sources {
    expect transcribe(editor, id, sigla[at..at + 1], source).status() == 201
  }

  id
}

// Starts a text whose manuscripts are entered in the order of `entered`, which has their sigla.
pub fn text_in_order(editor: TestClient, sources: [Str], sigla: Str, entered: Str) -> Text {
  ordered = entered.bytes.map<Text>(siglum => sources[sigla.find(siglum) else panic("no siglum")])
  text_with(editor, ordered.map<Str>(source => source), entered)
}

// Returns the editor and the scholar of a new text, and its id.
pub fn team_with(sources: [Str], sigla: Str = "ABC") -> (TestClient, TestClient, Text) {
  (ann, bo) = (sign_up("ann"), sign_up("bo"))
  id = text_with(ann, sources, sigla)
  _ = add_scholar(ann, id, "bo")
  (ann, bo, id)
}

// Isaiah 40:6 in L, Q and A.
pub const isaiah: List<Str> = [
  "קוֹל אֹמֵר קְרָא וְאָמַר מָה אֶקְרָא כָּל־הַבָּשָׂר חָצִיר",
  "קול אומר קרא ואומרה מה אקרא כול הבשר חציר",
  "קול אמר קרא ואמר מה אקרא כל הבשר חציר",
]

// The places that the collation lists for a query, and its `next`.
pub fn listed(scholar: TestClient, text: Str, query: Str) -> (List<Int>, Int?) {
  reply = json.parse(scholar.get("/texts/{text}/collation?{query}").body)
  (reply.at("places").items().map(each => each.at("place").int()), reply.at("next").opt_int())
}

// The same, for a list that has to fit on one page.
pub fn all_listed(scholar: TestClient, text: Str, query: Str) -> List<Int> {
  (places, next) = listed(scholar, text, query)
  expect next is none
  places
}

// The places of a manuscript's legible words, with those words.
pub fn legible_places(scholar: TestClient, text: Str, column: Int) -> List<(Int, Text)> {
  shown = scholar.get("/texts/{text}/collation")
  List
    .filled_by(shown.int_at("places.size"), at => "places.{at}")
    .filter(place => shown.text_at("{place}.cells.{column}.state") == "legible")
    .map(place => (shown.int_at("{place}.place"), shown.text_at("{place}.cells.{column}.word")))
}

pub fn choose(editor: TestClient, text: Str, choices: Str) -> Reply {
  editor.post("/texts/{text}/choices", "\{\"choices\":[{choices}]}")
}

// The first place of each passage that needs a choice.
pub fn open_places(editor: TestClient, text: Str) -> List<Int> {
  draft = editor.get("/texts/{text}/draft?open=true")
  List.filled_by(draft.int_at("choices_needed"), at => draft.int_at("passages.{at}.first"))
}

pub fn follow_wherever_asked(editor: TestClient, text: Str, siglum: Str) {
  draft = json.parse(editor.get("/texts/{text}/draft?open=true").body)
  for passage in draft.at("passages").items() {
    choice = json.object()
      .put("first", passage.at("first").int())
      .put("last", passage.at("last").int())
      .put("follow", siglum)
    expect choose(editor, text, choice.finish()).status() == 204
  }
}

pub fn set_base(editor: TestClient, text: Str, sigla: [Text], ignore: Str = "points") -> Reply {
  editor.put(
    "/texts/{text}/base",
    json.object().put("manuscripts", sigla).put("ignore", ignore).finish(),
  )
}

pub fn comment(scholar: TestClient, text: Str, quote: Str, at: (Int, Int)? = none) -> Reply {
  var body = json.object().put("commentator", "Rashi").put("quote", quote).put("text", "on {quote}")
  if at is some((first, last)) {
    body = body.object("at", json.object().put("first", first).put("last", last))
  }

  scholar.post("/texts/{text}/comments", body.finish())
}

pub fn previewed(editor: TestClient, text: Str) -> Text {
  editor.get("/texts/{text}/preview").text_at("text")
}

// The printed words that the preview's first comment covers.
pub fn commented(editor: TestClient, text: Str) -> List<Text> {
  preview = editor.get("/texts/{text}/preview")
  (from, to) = (preview.int_at("comments.0.from"), preview.int_at("comments.0.to"))
  List.filled_by(to - from, at => preview.text_at("words.{from + at}.word"))
}

// Whether the preview's first comment has an explanation.
pub fn is_explained(editor: TestClient, text: Str) -> Bool {
  editor.get("/texts/{text}/preview").contains("\"explanation\":\{")
}

// A preview's JSON without its version, which is all that a release of it has to publish.
pub fn content(preview: Reply) -> Text {
  preview.body.replace(",\"version\":\"{preview.text_at("version")}\"", "")
}

// The body of a release that names the text's preview.
pub fn naming_preview(editor: TestClient, text: Str) -> Text {
  json.object().put("version", editor.get("/texts/{text}/preview").text_at("version")).finish()
}

pub fn release(editor: TestClient, text: Str) -> Reply { editor.post("/texts/{text}/editions", "") }

// Makes a release, and returns the notes on its page.
pub fn released_notes(editor: TestClient, text: Str) -> List<Text> {
  shown = anonymous().get("/editions/{text}/{release(editor, text).int_at("number")}/page").body
  notes = shown.cut_text("\nApparatus\n").1 else return []
  notes.cut_text("\nCommentary\n").0.lines().map<Text>(line => line)
}
