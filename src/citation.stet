// What's recorded of a published extract.
import ./extract { Fingerprint }
import ./history { Query }

pub data Citation {
  name: Text,
  query: Query,
  published: Fingerprint,
  remaining: Fingerprint,  // the same, until a withdrawal removes some of its rows
}

// A citation's rows don't match its checksum, although the files that hold them look sound.
pub data Mismatch { name: Text }

pub Mismatch is Shown {
  fn text(self) -> Text {
    "{@name}: the stored rows don't match the citation's checksum"
  }
}

pub fn is_valid_name(name: Str) -> Bool {
  not name.is_empty() and not name.chars.any(c => c.is_space() or c.is_unsafe_to_print())
}

pub fn Citation.removed_rows(self) -> Int {
  claim @remaining.rows + result == @published.rows

  @published.rows - @remaining.rows
}

pub fn Citation.check(self, found: Fingerprint) {
  claim succeeds == (found == @remaining)

  if found != @remaining { fail Mismatch { name: @name } }
}
