// Telling apart a series' promises to the same sponsor.
import ../share/book { place_label }
import ../share/spelling
import ./state { Promise }

// These three are as in the promise's `Entry`.
pub data Naming { sponsor: Text, sponsor_key: Text, name: Text }

// Takes all of a series' promises in order, and says what to call each one, such as "Acme", or
// "Cola (no. 3)" if Cola has another. The keys are slow to work out, so they come back too.
pub fn name_promises(promises: [(Text, Promise)]) -> List<Naming> {
  spec line = promises.map(it => Text(it.1.sponsor))
  claim result.size == promises.size
  claim every i, it in result {
    it.sponsor == line[i]
      and it.sponsor_key == spelling.key_of(line[i])
      and it.name == name_at(line, i)
  }

  keys = promises.map(((_, promise)) => spelling.key_of(promise.sponsor))
  var counts = Map<Text, Int>()
  for at, key in keys {
    invariant every other: Text {
      (counts.get(other) else 0) == keys[..at].count(it => it == other)
    }

    counts.get_or_insert(key, 0) += 1
  }

  List.filled_by(promises.size, i => {
    sponsor = promises[i].1.sponsor
    name: Text = if counts.get(keys[i]) == 1 { sponsor } else { "{sponsor} {place_label(i + 1)}" }
    Naming { sponsor, sponsor_key: keys[i], name }
  })
}

pub spec fn name_at(sponsors: [Text], at: Int) -> Text {
  has_another = any i in 0..sponsors.size {
    i != at and spelling.key_of(sponsors[i]) == spelling.key_of(sponsors[at])
  }

  if has_another { "{sponsors[at]} (no. {at + 1})" } else { sponsors[at] }
}

// Each promise's sponsor, spelled as on the oldest of that sponsor's promises.
pub fn first_spellings(namings: [Naming]) -> List<Text> {
  var first = Map<Text, Text>(), spellings = List<Text>()
  for it in namings {
    spellings.push(first.get_or_insert(it.sponsor_key, it.sponsor))
  }

  spellings
}
