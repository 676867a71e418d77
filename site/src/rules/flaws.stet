// Why a controller's file is marked NOT PASSED.
import ./check { Verdict }

// With `moved_out`, all of the map is tested, but whole axes take the file's table past that.
pub table Flaw          | in_file: Str                               | on_page: Str {
  made_up               | "the ceiling is made up"                   | "The ceiling is made up."
  untested              | "part of this table has no tested ceiling" | "Part of the map is untested."
  moved_out             | "part of this table has no tested ceiling" | "Whole axes take the map past the tested range."
  made_up_and_untested  | "the ceiling is made up and part of this table has no tested ceiling" | "The ceiling is made up, and part of the map is untested."
  made_up_and_moved_out | "the ceiling is made up and part of this table has no tested ceiling" | "The ceiling is made up, and whole axes take the map past its range."
}

// `map` and `file` are the verdicts on the page's table and on the file's own.
pub table flaw_of(is_made_up: Bool, map: Verdict, file: Verdict) -> Flaw? {
  false | :passes | :passes => none
  false | :passes | _       => :moved_out
  false | _       | _       => :untested
  true  | :passes | :passes => :made_up
  true  | :passes | _       => :made_up_and_moved_out
  true  | _       | _       => :made_up_and_untested
}

pub spec fn says_made_up(flaw: Flaw?) -> Bool {
  flaw is some(:made_up | :made_up_and_untested | :made_up_and_moved_out)
}

// Some of the map or of the file's table is untested.
pub spec fn says_untested(flaw: Flaw?) -> Bool { flaw is not none and flaw != :made_up }

pub spec fn says_map_is_untested(flaw: Flaw?) -> Bool {
  flaw is some(:untested | :made_up_and_untested)
}
