// How a run ends.

pub table Exit | code: u8 {
  done         | 0
  bad_input    | 1
  file_error   | 2
  needs_review | 3
}

// What stops a run, in the words that the user sees.
pub data Failure { exit: Exit, message: Text }
