// The failures that say that what's on the disk isn't what this program wrote.

// The records, the state or the file of pages as a whole. Dropping an index won't help.
pub data Damaged { what: Text }

// An index's own pages or catch-up file.
pub data IndexDamaged { name: Text, what: Text }

// A tree or a catch-up file, which doesn't know whose it is. The code that asked for it has to say,
// since main has no message for this one.
pub data Spoiled { what: Text }

pub fn Spoiled.in_records(self) -> Damaged { Damaged { what: @what } }

pub fn Spoiled.in_index(self, name: Str) -> IndexDamaged { IndexDamaged { name, what: @what } }
