// Says how to fill a dish's trays.
import locale
import ../rules/packing { Packing }
import ../rules/waves { Wave }
import ./words

// As in "3 full trays and 1 tray of 6". Fresh trays can have part-filled ones of two sizes.
pub fn filling(packing: Packing) -> Text {
  var parts = List<Text>()
  if packing.full_trays > 0 {
    parts.push(packing.full_trays.with_noun("full tray", "full trays"))
  }

  for portions, waves in by_size(packing) { parts.push("{words.trays(waves.size)} of {portions}") }
  locale.list(parts)
}

// A short tray at the wrong wave could leave guests without, so the crew is told when each goes
// out.
pub fn timing(packing: Packing) -> Text {
  sentences = by_size(packing).map((portions, waves) => {
    numbers = locale.list(waves.map(wave => "{wave + 1}"))
    if waves.size == 1 {
      "The tray of {portions} goes out at wave {numbers}."
    } else {
      "The trays of {portions} go out at waves {numbers}."
    }
  })

  sentences.join(" ")
}

// For each size of part-filled tray, the waves at which one goes out.
fn by_size(packing: Packing) -> Map<Size, List<Wave>> {
  var sizes = Map<Size, List<Wave>>()
  for tray in packing.part_trays { sizes.get_or_insert(tray.portions, []).push(tray.wave) }
  sizes
}
