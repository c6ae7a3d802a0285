// The crew knows things only by name, so no two of a kind may be called the same.
import unicode

pub fn are_alike(a: Str, b: Str) -> Bool { unicode.name_key(a) == unicode.name_key(b) }

// Why a form can't take this name, if it can't.
pub fn problem(name: Str, taken: [Text]) -> Text? {
  if unicode.trim(name).is_blank() { return "Give it a name." }
  if taken.any(other => are_alike(other, name)) { return "There’s already one with that name." }

  none
}

// Dishes and courses are numbered as in "Rolls (2)", and appliances as in "Hot box 2".
pub type Numbering = in_brackets | plain

// Adds a number to a name that's taken.
pub fn unused(wanted: Str, taken: [Text], numbering: Numbering) -> Text {
  claim every other in taken { not are_alike(other, result) }
  claim result == wanted or any other in taken { are_alike(other, wanted) }

  var name: Text = wanted, number = 1
  while taken.any(other => are_alike(other, name)) {
    number += 1
    name = match numbering {
      :in_brackets => "{wanted} ({number})"
      :plain => "{wanted} {number}"
    }
  }

  name
}

pub fn told_apart(names: [Text]) -> List<Text> {
  claim result.size == names.size
  claim every later in 0..result.size {
    every earlier in 0..later { not are_alike(result[earlier], result[later]) }
  }

  var distinct = List<Text>()
  for name in names { distinct.push(unused(name, distinct, :in_brackets)) }
  distinct
}

expect told_apart(["Pie", "Tart", "pie", "Pie"]) == ["Pie", "Tart", "pie (2)", "Pie (3)"]
