// The key that plays each place on the table.

const names: List<Text> = ["1", "2", "3", "4", "5", "6", "7", "8", "9", "Q", "W", "E"]

// This many places are played by their own numbers.
pub const digits = 9

pub fn name_at(place: Int) -> Text { names[place] }

pub fn place_of(name: Str) -> Int? { names.find(name.upper_ascii()) }
