// The bin as a plain value. Nothing here reads the clock or the store.
import ../share/corners { Corner, Level }
import ../share/cups { Amount }

pub type Scraps = Text where it.char_count() <= 80, "Describe the scraps in up to 80 characters."

// What someone saw of a meal when they lifted the lid.
pub data Sighting { level: Level, reporter_id: Text, seen_at: Moment }

// One feeding of one corner. Each corner numbers its meals from 1.
pub data Meal {
  number: Int,
  feeder_id: Text,
  buried_at: Moment,
  amount: Amount?,
  scraps: Scraps = "",
  sighting: Sighting? = none,  // the latest
}

pub fn Meal.level(self) -> Level { @sighting?.level else :untouched }

// The bedding in one corner, with the last meal that was buried there.
pub data Patch { meal: Meal? = none }

pub fn Patch.is_open(self) -> Bool {
  // The rules and the code both call this, so only this claim would notice a mistake in it.
  claim result == (@meal is none or @meal?.sighting?.level == :gone)

  if @meal is some(meal) { meal.level() is :gone } else { true }
}

// A corner that has never been fed comes before any that has.
fn Patch.was_fed_before(self, other: Patch) -> Bool {
  theirs = other.meal else return false
  if @meal is some(ours) { ours.buried_at < theirs.buried_at } else { true }
}

pub data Bin { patches: [Patch; 4] = [Patch {}, Patch {}, Patch {}, Patch {}] }

pub fn Bin.patch(self, corner: Corner) -> read Patch { @patches[Int(corner)] }

// The corner to suggest, which is the open one that was fed longest ago.
pub fn Bin.next_corner(self) -> Corner? {
  claim (result is none) == (every corner: Corner { not @patch(corner).is_open() })
  claim if result is some(next) { @patch(next).is_open() }
  claim every other: Corner {
    if result is some(next) and @patch(next).meal is some(meal) and @patch(other).is_open() {
      @patch(other).meal is some(other_meal) and meal.buried_at <= other_meal.buried_at
    }
  }

  var oldest: Corner? = none
  for corner in Corner.all {
    if not @patch(corner).is_open() { continue }
    if oldest is some(best) and not @patch(corner).was_fed_before(@patch(best)) { continue }
    oldest = corner
  }

  oldest
}
