// The bin's corners, and what someone can see in one.

// These go clockwise, as seen from the front of the bin.
pub table Corner | label: Str    | title: Str {
  back_left      | "back left"   | "Back left"
  back_right     | "back right"  | "Back right"
  front_right    | "front right" | "Front right"
  front_left     | "front left"  | "Front left"
}

pub table Level | label: Str     | title: Str {
  untouched     | "untouched"    | "Untouched"
  partly_eaten  | "partly eaten" | "Partly eaten"
  gone          | "gone"         | "Gone"
  taken_out     | "taken out"    | "Taken out"
}

pub fn Level.has_food(self) -> Bool { self is :untouched | :partly_eaten }

// Which food it is that someone sees in an open corner: its last feeding after all, or another.
pub table Food | label: Str         | title: Str {
  earlier      | "the earlier food" | "Earlier food"
  new          | "new food"         | "New food"
}

// What the diary says of one corner. `food` is only there for food that was seen in an open corner.
pub data Look { level: Level, food: Food? = none }

// How long a claim holds a corner, which is time enough to fetch some scraps and bury them.
pub const claim_minutes = 30
