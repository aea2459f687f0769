import ./shelf { numbered }
import ./transcription

fn profile_of(words: [Word]) -> Profile {
  var profile = Profile.new()
  for word in words {
    kind: Kind = if word.is_hole() { :hole } else { :common }
    profile.add_column(Column { kind }, [Reading { word: word.text, origin: :other_manuscript }])
  }

  profile
}

// Shows each step as "|" for a pair, "-" for a skip or "+" for an add.
fn steps(first: Str, second: Str) -> Text {
  found = align(profile_of(transcription.parse(first).words), transcription.parse(second).words)
  found
    .map(step => match step {
      :pair => "|"
      :skip => "-"
      :add => "+"
    })
    .join("")
}

test "changed, missing and extra words are found" {
  expect steps("a b c", "a x c") == "|||"
  expect steps("a b c", "a c") == "|-|"
  expect steps("a c", "a b c") == "|+|"
}

test "a missing line stays in one piece, though it repeats a word that follows it" {
  expect steps("a b and c d and e", "a and e") == "|----||"
}

test "a word is paired with another spelling or pointing of it" {
  expect steps("יהי שני מארת ברקיע", "יהי מאורות ברקיע") == "|-||"
  expect steps("יהי מְאֹרֹת שני ברקיע", "יהי מארת ברקיע") == "||-|"
}

test "a fragment goes where its words are together" {
  expect steps("a x b y c x y z d", "[...] x y z [...]") == "|----||||"
}

test "a word beside a hole stays beside its legible neighbor" {
  expect steps("a b c d e f", "a x [...] y f") == "|||-||"
}

test "a whole manuscript fills a fragment's holes" {
  expect steps("[...] c d [...]", "a b c d e f").replace("+", "") == "||||"
}

test "fragments of different parts aren't made to disagree" {
  expect steps("a b [...]", "[...] y z").starts_with("--")
}

type Letter = Int where 0 <= it <= 4

fn made_up(letters: [Letter]) -> List<Word> {
  letters.map(letter => if letter == 4 {
    Word { text: "[4...]", is_damaged: true }
  } else {
    Word { text: "{letter}" }
  })
}

test "the steps use up every word and column" (first: List<Letter>, second: List<Letter>) {
  found = align(profile_of(made_up(first)), made_up(second))
  expect found.count(step => step != :add) == first.size
  expect found.count(step => step != :skip) == second.size
}

test "a long text is aligned across a long omission and a word from far away" {
  expect steps(
    numbered(0, 4000),
    "{numbered(0, 500)} w3900 {numbered(501, 1000)} {numbered(2500, 4000)}",
  ) == "|".repeat(1000) + "-".repeat(1500) + "|".repeat(1500)
}

test "long texts are aligned though no word is an anchor" {
  expect steps("a b ".repeat(1000), "a b ".repeat(1000)) == "|".repeat(2000)
  expect steps(numbered(0, 2000), numbered(2000, 4000)) == "|".repeat(2000)
}
