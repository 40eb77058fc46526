// Cuts a long list of names into passages, between which a sheet of paper may end.

// In bytes. That fits the narrow column of an A5 sheet, even in the widest letters.
const max_length = 150

// Each name has a comma and a space after it.
fn length_of(names: [Text]) -> Int { names.sum(name => name.size + 2) }

// A name that's too long by itself has a passage of its own.
spec fn is_short(passage: [Text]) -> Bool {
  passage.size == 1 or (passage.size > 1 and length_of(passage) <= max_length)
}

pub fn passages(names: [Text]) -> List<List<Text>> {
  // No name is lost, repeated or moved.
  claim result.flat_map(passage => passage) == names
  claim every passage in result { is_short(passage) }

  var found = List<List<Text>>(), last = List<Text>()
  for at, name in names {
    invariant found.flat_map(passage => passage) + last == names[..at]
    invariant every passage in found { is_short(passage) }
    invariant last.is_empty() or is_short(last)

    if not last.is_empty() and length_of(last) + length_of([name]) > max_length {
      found.push(last)
      last = []
    }

    last.push(name)
  }

  if not last.is_empty() { found.push(last) }
  found
}

expect passages([]).is_empty()
expect passages(List.filled(30, Text("Coast road"))).map(it => it.size) == [12, 12, 6]
expect passages(["Ford", "W".repeat(300), "Quay"]).map(it => it.size) == [1, 1, 1]
