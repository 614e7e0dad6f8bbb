// A mistake in something that the supervisor typed or opened. Lines count from 1.
pub data Problem { line: Size, message: Text }

// The failure for a mistake whose line only the caller knows.
pub data Mistake { message: Text }

pub fn mistake(message: Str) -> Mistake { Mistake { message } }
