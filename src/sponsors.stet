// Telling apart a series' promises to the same sponsor. Each function takes all of their sponsors,
// in the order of the line.
import unicode

// What to call each promise, such as "Acme", or "Cola (no. 3)" if Cola has another.
pub fn promise_names(sponsors: [Text]) -> List<Text> {
  claim result.size == sponsors.size
  claim every i, sponsor in sponsors {
    result[i] == if has_namesake(sponsors, i) { "{sponsor} (no. {i + 1})" } else { sponsor }
  }

  keys = sponsors.map(sponsor => unicode.name_key(sponsor))
  var counts = Map<Text, Int>()
  for key in keys { counts.get_or_insert(key, 0) += 1 }
  List.filled_by(sponsors.size, i => {
    if counts.get(keys[i]) == 1 { sponsors[i] } else { "{sponsors[i]} (no. {i + 1})" }
  })
}

spec fn has_namesake(sponsors: [Text], at: Int) -> Bool {
  any i in 0..sponsors.size {
    i != at and unicode.name_key(sponsors[i]) == unicode.name_key(sponsors[at])
  }
}
