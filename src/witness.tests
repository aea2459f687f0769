// In a row, "w" is a legible word, "d" a damaged one and "." an empty column. In the result, "?" is
// a column that's lost to damage.
fn spread(row: Str) -> Text {
  slots = row.char_list().map<Word?>(c => {
    if c == '.' { none } else { Word { text: "{c}", is_damaged: c == 'd' } }
  })

  cells(slots).map(cell => cell.text else if cell.is_damaged { "?" } else { "." }).join("")
}

expect spread("..w..w..") == "..w..w.."
expect spread("w..d..w..w") == "w??d??w..w"
expect spread("..d.w.d..") == "??d?w?d??"
