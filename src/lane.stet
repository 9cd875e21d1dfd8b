// One lane, which opens at only one end.

pub type LaneName = Text where is_label(it)
pub type LaneLength = Int where 100 <= it <= 10_000  // in centimeters

// Labels have one spelling, so that two of them never stand for the same thing.
fn is_label(text: Str) -> Bool {
  1 <= text.size <= 16 and text.bytes.all(c => c is 'A'..='Z' | '0'..='9' | '-')
}

pub data Lane { length: LaneLength }
