// How long before it's recorded a feeding was buried.

pub const just_now = 0
pub const most_days_ago = 7

// Each day is 24 hours.
pub type DaysAgo = Int
  where just_now <= it <= most_days_ago, "Choose “Just now”, or from 1 to 7 days ago."

// Such as "4 days ago".
pub fn label(days_ago: DaysAgo) -> Text {
  if days_ago == just_now { "Just now" } else { "{days_ago.with_noun("day", "days")} ago" }
}
