// The line under the table that says what the last command did, or why it did nothing.

pub var text = ""
pub var is_refusal = false

pub fn tell(message: Str) { (@text, @is_refusal) = (message, false) }

pub fn warn(message: Str) { (@text, @is_refusal) = (message, true) }
