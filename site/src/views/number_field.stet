// A field for a whole number that takes effect as it's entered. A plain field outside a form only
// says that a refused entry "isn't valid", so this one gives the message of the number's type.
import fields
import widgets/toasts

// How many entries have been refused, in all such fields.
pub var refusals = 0

pub view NumberField<T: fields.Fields + Owned + Copy + Shown>(label: Str, number: T, on.change: T) {
  fn enter(typed: Str) {
    if number_in<T>(typed) is some(entered) {
      on.change(entered)
    } else {
      @refusals += 1
      toasts.show("{label}: {limits<T>()}", kind: :error)
    }
  }

  <input inputmode="numeric" aria-label={label} value="{number}" on.change={enter(value)}/>
}

// A comma counts only between thousands, so "1,500" is read and "1,5" isn't.
fn number_in<T: fields.Fields + Owned>(typed: Str) -> T? {
  number = try typed.trim().replace(",", "").to_int()
  if typed.has(',') and typed.trim() != number.with_commas() { return none }
  fields.read<T>(as_field(number))
}

// No number on an order is negative, so this has the type say what it would take.
fn limits<T: fields.Fields + Owned>() -> Text {
  problem = fields.inspect<T>(as_field(-1))[0].problem else panic("the type has no limits")
  "{problem}"
}

fn as_field(number: Int) -> Map<Text, Text> { Map.of([number], it => (Text(), "{it}")) }
