// What a diary entry tells of.
import ./burial { DaysAgo, just_now }
import ./corners { Corner, Level, Look }
import ./cups { Amount, Range, Scraps }
import ./pauses { Reason }
import ./signs { no_signs, Sign, Signs }

// One for each corner, in the order of `Corner.all`. It's none for a corner that was left out.
pub type Looks = [Look?; 4]

pub type Event =
  | fed(Corner, Amount, Scraps, DaysAgo)
  | corrected(Corner, Amount?)
  | checked(Looks, Signs)
  | cleared(Sign)
  | paused(Reason)
  | resumed
  | set_range(Range)

// An Event as it's saved, and sent to the page. A feeding and a lid check gained a case each time
// that they gained a detail, and saved diaries and open pages still need those cases. Other code
// should work with an Event, through the two functions below.
pub type SavedEvent =
  | fed(Corner, Amount, Scraps)
  | fed_earlier(Corner, Amount, Scraps, DaysAgo)
  | corrected(Corner, Amount?)
  | checked([Level?; 4])  // from before a lid check said which food it was, and no longer written
  | looked(Looks)
  | saw_trouble(Looks, Signs)
  | cleared(Sign)
  | paused(Reason)
  | resumed
  | set_range(Range)

pub fn Event.to_saved(self) -> SavedEvent {
  match self {
    :fed(corner, amount, scraps, days) if days == just_now => :fed(corner, amount, scraps)
    :fed(corner, amount, scraps, days) => :fed_earlier(corner, amount, scraps, days)
    :corrected(corner, amount) => :corrected(corner, amount)
    :checked(looks, signs) if signs == no_signs => :looked(looks)
    :checked(looks, signs) => :saw_trouble(looks, signs)
    :cleared(sign) => :cleared(sign)
    :paused(reason) => :paused(reason)
    :resumed => :resumed
    :set_range(range) => :set_range(range)
  }
}

pub fn SavedEvent.to_event(self) -> Event {
  match self {
    :fed(corner, amount, scraps) => :fed(corner, amount, scraps, just_now)
    :fed_earlier(corner, amount, scraps, days) => :fed(corner, amount, scraps, days)
    :corrected(corner, amount) => :corrected(corner, amount)
    :checked([a, b, c, d]) => :checked([look(a), look(b), look(c), look(d)], no_signs)
    :looked(looks) => :checked(looks, no_signs)
    :saw_trouble(looks, signs) => :checked(looks, signs)
    :cleared(sign) => :cleared(sign)
    :paused(reason) => :paused(reason)
    :resumed => :resumed
    :set_range(range) => :set_range(range)
  }
}

fn look(seen: Level?) -> Look? { Look { level: try seen } }

// State.rules and the page only see what `to_event` makes of an entry.
pub proof fn reads_back(event: Event) { claim event.to_saved().to_event() == event }
