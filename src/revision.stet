// What becomes of a text's places when a manuscript is entered, corrected or removed.
import ./collation { Collation, Layout, Manuscript, Placed }

// A text's manuscripts, and the layout that their places are in.
pub data Sources { layout: Layout, manuscripts: List<(Text, Manuscript)> }

// Finds the places for `manuscript`, which has none yet.
pub fn Sources.put(self, siglum: Str, manuscript: Manuscript) -> Placed {
  words = manuscript.transcription().words
  Placed { layout, places } = Collation(@layout, @manuscripts).place(siglum, words)
  var manuscripts = @other_than(siglum)
  manuscripts.push((siglum, Manuscript { ..manuscript, places }))
  Placed { layout: Collation(layout, manuscripts).with_gaps(), places }
}

pub fn Sources.remove(self, siglum: Str) -> Layout {
  leaving = @manuscripts.filter(each => each.0 == siglum)
  Collation(Collation(@layout, leaving).without(siglum), @other_than(siglum)).with_gaps()
}

fn Sources.other_than(self, siglum: Str) -> List<(Text, Manuscript)> {
  @manuscripts.filter(each => each.0 != siglum)
}
