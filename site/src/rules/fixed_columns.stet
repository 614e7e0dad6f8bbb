// The names of the columns that a sheet of answers has besides its questions.

pub const household_column = "household"
pub const interviewer_column = "interviewer"
pub const person_column = "person"

// No question can have one of these names. The settled records begin with them, in this order.
pub const fixed_columns: List<Text> = [household_column, interviewer_column, person_column]

// Only the callbacks have this one, and only if the questionnaire has a [Callbacks] section.
pub const form_column = "form"
