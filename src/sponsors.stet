// Telling apart a series' promises to the same sponsor.
import unicode
import ./state { Promise }

// The other functions take this, which has the sponsor of each of a series' promises in order.
pub fn in_line(promises: [(Text, Promise)]) -> List<Text> {
  promises.map(((_, promise)) => Text(promise.sponsor))
}

// What to call each promise, such as "Acme", or "Cola (no. 3)" if Cola has another.
pub fn promise_names(sponsors: [Text]) -> List<Text> {
  claim result.size == sponsors.size
  claim every i, sponsor in sponsors {
    result[i] == if has_namesake(sponsors, i) { "{sponsor} (no. {i + 1})" } else { sponsor }
  }

  keys = sponsors.map(sponsor => unicode.name_key(sponsor))
  var counts = Map<Text, Int>()
  for key in keys { counts.get_or_insert(key, 0) += 1 }
  List.filled_by(sponsors.size, i => {
    if counts.get(keys[i]) == 1 { sponsors[i] } else { "{sponsors[i]} (no. {i + 1})" }
  })
}

spec fn has_namesake(sponsors: [Text], at: Int) -> Bool {
  any i in 0..sponsors.size {
    i != at and unicode.name_key(sponsors[i]) == unicode.name_key(sponsors[at])
  }
}

// Each promise's sponsor, spelled as on the oldest of that sponsor's promises.
pub fn first_spellings(sponsors: [Text]) -> List<Text> {
  var first = Map<Text, Text>(), spellings = List<Text>()
  for sponsor in sponsors {
    spellings.push(first.get_or_insert(unicode.name_key(sponsor), sponsor))
  }

  spellings
}
