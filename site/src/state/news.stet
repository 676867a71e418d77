// The line under the table that says what the last command did, or why it did nothing.

pub var text = ""
pub var is_refusal = false

pub fn tell(message: Str) { (@text, @is_refusal) = (message, false) }

pub fn warn(message: Str) { (@text, @is_refusal) = (message, true) }

// Tells `done` if the command changed anything.
pub fn report(has_changed: Bool, done: Str) {
  if has_changed { tell(done) } else { report_no_change() }
}

pub fn report_no_change() { tell("Nothing changed.") }

// Adds a sentence to what was just told.
pub fn add(sentence: Str) { tell("{@text} {sentence}") }
