// How often a promise's owners have to check in, and how long they then have.
import ./days

pub table Rhythm | label: Str {
  no_rhythm      | "None"
  weekly         | "Weekly"
  monthly        | "Monthly"
  quarterly      | "Quarterly"
}

pub type Grace = Int where 1 <= it <= 30, "Enter from 1 to 30 days."

// The defaults are for promises that were saved before there were rhythms.
pub data Schedule { rhythm: Rhythm = :no_rhythm, grace: Grace = 5 }

pub fn Schedule.text(self) -> Text {
  if @rhythm is :no_rhythm { return "No check-in rhythm" }
  "{@rhythm.label} check-ins, with {days.count_text(@grace)} of grace"
}
