// The crew knows things only by name, so no two of a kind may be called the same.
import unicode

pub fn are_alike(a: Str, b: Str) -> Bool { unicode.name_key(a) == unicode.name_key(b) }

// Adds a number to a name that's taken, as in "Rolls (2)".
pub fn unused(wanted: Str, taken: [Text]) -> Text {
  claim every other in taken { not are_alike(other, result) }
  claim result == wanted or any other in taken { are_alike(other, wanted) }

  var name: Text = wanted, number = 1
  while taken.any(other => are_alike(other, name)) {
    number += 1
    name = "{wanted} ({number})"
  }

  name
}

pub fn told_apart(names: [Text]) -> List<Text> {
  claim result.size == names.size
  claim every later in 0..result.size {
    every earlier in 0..later { not are_alike(result[earlier], result[later]) }
  }

  var distinct = List<Text>()
  for name in names { distinct.push(unused(name, distinct)) }
  distinct
}

expect told_apart(["Pie", "Tart", "pie", "Pie"]) == ["Pie", "Tart", "pie (2)", "Pie (3)"]
