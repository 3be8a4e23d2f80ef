// What's wrong with a line, in a sentence for its author.
pub data Mistake { message: Text }

pub fn Mistake.new(take message: Text) -> Mistake { Mistake { message } }

// The reader of products and the reader of sums both refuse "A * B".
pub fn no_number() -> Mistake { Mistake("One side of the * has to be a number.") }
