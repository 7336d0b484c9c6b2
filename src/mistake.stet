// Something wrong in a file that the user wrote.
pub data Mistake { line: Int, message: Text }
