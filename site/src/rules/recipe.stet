// What the caterer knows about a dish.
import fields
import json { Json }

pub type Name = Text where not it.is_blank(), "Give it a name."
pub type Degrees = Int where 50 <= it <= 300, "Enter 50 to 300 °C."
pub type TrayPortions = Int where 1 <= it <= 200, "A tray holds 1 to 200 portions."
pub type HeatingMinutes = Int where 1 <= it <= 600, "Enter 1 to 600 minutes."
pub type HoldMinutes = Int where 0 <= it <= 240, "Enter 0 to 240 minutes."

// A dish heats properly at any oven setting from `coolest` to `hottest`. Once it's out, it has to
// be served within `hold_limit` minutes.
pub data Recipe {
  name: Name,
  portions_per_tray: TrayPortions,
  coolest: Degrees,
  hottest: Degrees,
  heating_minutes: HeatingMinutes,
  hold_limit: HoldMinutes,
} where coolest <= hottest

pub Recipe is Json, fields.Fields

pub fn Recipe.heats_at(self, degrees: Int) -> Bool { @coolest <= degrees <= @hottest }
