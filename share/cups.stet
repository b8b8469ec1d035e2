// Food is counted in half cups, since nobody measures scraps more finely than that.

pub const half_cup = 1
pub const one_cup = 2
pub const largest_amount = 40
pub const largest_week = 80

// The half cups in one feeding.
pub type Amount = Int where half_cup <= it <= largest_amount, "Choose from ½ to 20 cups."

// The half cups at either end of the keeper's range.
pub type WeeklyAmount = Int where one_cup <= it <= largest_week, "Choose from 1 to 40 cups."

// What a keeper allows a week's food to be. Even with no history, the worms need something.
pub data Range { least: WeeklyAmount = one_cup, most: WeeklyAmount? = none }
  where least <= (most else least), "The most can't be below the least."

pub type Scraps = Text where it.char_count() <= 80, "Describe the scraps in up to 80 characters."

// Writes half cups as a number of cups, such as "2½".
pub fn number(half_cups: Int) -> Text {
  whole = half_cups / one_cup
  if half_cups % one_cup == 0 { return "{whole}" }
  if whole == 0 { "½" } else { "{whole}½" }
}

// The same with its unit, such as "2½ cups".
pub fn text(half_cups: Int) -> Text {
  unit = if 0 < half_cups <= one_cup { "cup" } else { "cups" }
  "{number(half_cups)} {unit}"
}

// Says what was buried, such as "2 cups of kale".
pub fn describe(amount: Amount?, scraps: Str) -> Text {
  size = amount.map(half_cups => text(half_cups)) else "Some food"
  if scraps.is_blank() { return size }
  if amount is none { "Some {scraps}" } else { "{size} of {scraps}" }
}

expect describe(3, "kale") == "1½ cups of kale" and describe(3, " ") == "1½ cups"
expect describe(none, "kale") == "Some kale" and describe(none, "") == "Some food"
expect [0, 1, 2, 3, 40].map(text) == ["0 cups", "½ cup", "1 cup", "1½ cups", "20 cups"]
