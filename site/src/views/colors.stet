// A dish has the same color wherever it's drawn. Sheets turn `--hue` into a fill and an ink.

const hues = [75, 145, 245, 40, 305, 190, 105, 350, 275, 165]

pub fn hue(dish: Size) -> Int { hues[dish % hues.size] }
