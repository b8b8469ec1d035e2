// Which corners need the keeper's attention.
import ./bin { Feeding }

pub type Days = Int where 1 <= it <= 60, "Choose from 1 to 60 days."

pub data Limits { lingering_days: Days = 10, unchecked_days: Days = 3 }

// How a corner that has food is doing. The days are whole ones.
pub data Watch { age_days: Int, unseen_days: Int, is_lingering: Bool, is_unchecked: Bool }

// Burying food counts as seeing it.
pub fn assess(feeding: Feeding, limits: Limits, now: Moment) -> Watch {
  claim result.is_lingering == (now - feeding.buried_at >= 24h * limits.lingering_days)
  claim result.is_unchecked
    == (now - (feeding.sighting?.seen_at else feeding.buried_at) >= 24h * limits.unchecked_days)

  age_days = (now - feeding.buried_at) / 24h
  unseen_days = if feeding.sighting is some(last) { (now - last.seen_at) / 24h } else { age_days }
  Watch {
    age_days,
    unseen_days,
    is_lingering: age_days >= limits.lingering_days,
    is_unchecked: unseen_days >= limits.unchecked_days,
  }
}
