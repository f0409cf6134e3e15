// What's wrong with something that was typed, in any of the forms or in a sheet.

// A form shows the advice beside the field, or under all its fields if there's none.
pub data Mistake { advice: Text, field: Field? = none }

pub fn Mistake.at(field: Field, advice: Str) -> Mistake { Mistake { advice, field } }

// The fields that can be marked. They're a report's, and then a prediction's.
pub type Field =
  | observer
  | track
  | latitude
  | longitude
  | height
  | predicted
  | vanished
  | returned
  | margin
  | date
  | right_ascension
  | declination
  | first_latitude
  | first_longitude
  | first_time
  | second_latitude
  | second_longitude
  | second_time
