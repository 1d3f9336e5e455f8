// Why the owner's files can't be made into a plan, in words that say what to mend.
pub data Problem { message: Text }
