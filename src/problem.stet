// Something that the user has to put right, in words that say what.
pub data Problem { message: Text }

pub fn problem(take message: Text) -> Problem { Problem { message } }
