// Why a command couldn't go on, in words for the user.
pub data Problem { message: Text }

pub fn problem(message: Str) -> Problem { Problem { message } }
