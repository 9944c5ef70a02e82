// Telling apart a series' promises to the same sponsor.
import ../share/spelling
import ./state { Promise }

// The other functions take this, which has the sponsor of each of a series' promises in order.
pub fn in_line(promises: [(Text, Promise)]) -> List<Text> {
  promises.map(((_, promise)) => Text(promise.sponsor))
}

pub fn keys_of(sponsors: [Text]) -> List<Text> { sponsors.map(it => spelling.key_of(it)) }

// What to call each promise, such as "Acme", or "Cola (no. 3)" if Cola has another.
pub fn promise_names(sponsors: [Text]) -> List<Text> {
  claim result.size == sponsors.size
  claim every i, name in result { name == name_at(sponsors, i) }

  names_by_key(sponsors, keys_of(sponsors))
}

// The same, for a caller that has the keys, which are slow to work out.
pub fn names_by_key(sponsors: [Text], keys: [Text]) -> List<Text> {
  proved require keys == sponsors.map(it => spelling.key_of(it))
  claim result.size == sponsors.size
  claim every i, name in result { name == name_at(sponsors, i) }

  var counts = Map<Text, Int>()
  for at, key in keys {
    invariant every other: Text {
      (counts.get(other) else 0) == keys[..at].count(it => it == other)
    }

    counts.get_or_insert(key, 0) += 1
  }

  List.filled_by(sponsors.size, i => {
    if counts.get(keys[i]) == 1 { sponsors[i] } else { "{sponsors[i]} (no. {i + 1})" }
  })
}

pub spec fn name_at(sponsors: [Text], at: Int) -> Text {
  has_another = any i in 0..sponsors.size {
    i != at and spelling.key_of(sponsors[i]) == spelling.key_of(sponsors[at])
  }

  if has_another { "{sponsors[at]} (no. {at + 1})" } else { sponsors[at] }
}

// Each promise's sponsor, spelled as on the oldest of that sponsor's promises.
pub fn first_spellings(sponsors: [Text]) -> List<Text> {
  var first = Map<Text, Text>(), spellings = List<Text>()
  for sponsor in sponsors {
    spellings.push(first.get_or_insert(spelling.key_of(sponsor), sponsor))
  }

  spellings
}
