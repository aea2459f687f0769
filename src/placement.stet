// Decides where a manuscript's words go among the columns of a collation. It's all a guess, so
// nothing else relies on more than that each word gets a spot.
import ./aligner { Column, Kind, Profile, Reading, Spot }
import ./collation { Collation }
import ./transcription { Word }
import ./witness { Witness }

pub fn spots(collated: Collation, siglum: Str, sent: [Word]) -> List<Spot> {
  claim result.size == sent.size

  words = sent.map(word => witness.unbracketed(word))
  plain = collated.unbracketed()

  // A copy goes with its original, so that it can't stand alone. Only an undamaged one is company.
  twins = List.filled_by(collated.witnesses.size, row => row).filter(row => {
    collated.witnesses[row].siglum != siglum and is_copy(words, plain.witnesses[row])
  })

  best = twins.find_min_by(row => collated.witnesses[row].cells.count(cell => cell.is_damaged))
  if best is some(at) { return spots_in(plain.witnesses[twins[at]]) }
  aligner.find_spots(profile(plain, siglum), words)
}

// A fragment isn't held to its copy's places, or neither of them could move to a better one.
fn is_copy(words: [Word], row: Witness) -> Bool {
  var found = 0
  for cell in row.cells {
    word = cell.text else continue
    if cell.is_damaged or words.get(found)?.text != word { return false }
    found += 1
  }

  found == words.size
}

fn spots_in(row: Witness) -> List<Spot> {
  var found = List<Spot>()
  for column, cell in row.cells {
    if cell.text is not none { found.push(Spot { column }) }
  }

  found
}

fn profile(collated: Collation, siglum: Str) -> Profile {
  claim result.size() == collated.size()

  var known = Profile.new()
  for at, place in collated.layout.places {
    var column = Column { kind: kind(collated, at) }
    var readings = place.former.map(word => Reading { word, origin: :since_removed })
    for each in collated.witnesses {
      is_other = each.siglum != siglum
      if is_other and each.cells[at] == witness.omission {
        column.omitting += 1
        if each.cells.get(at - 1) != witness.omission { column.starts_omission = true }
      }

      word = each.cells[at].text else continue
      if not is_other {
        readings.push(Reading { word, origin: :last_version })
      } else if readings.find_where(seen => seen.company > 0 and seen.word == word) is some(seen) {
        readings[seen].company += 1
      } else {
        readings.push(Reading { word, origin: :other_manuscript, company: 1 })
      }
    }

    known.add_column(column, readings)
  }

  known
}

fn kind(collated: Collation, column: Size) -> Kind {
  if collated.is_vacant(column) { return :vacant }

  legible = collated.witnesses.count(each => not each.cells[column].is_damaged)
  omitting = collated.witnesses.count(each => each.cells[column] == witness.omission)
  if legible == 0 { :hole } else if omitting * 2 > legible { :rare } else { :common }
}
