// What the strippers of the three kinds of picture have in common.

// A picture without its notes.
pub data Stripped { bytes: List<u8>, had_notes: Bool }

// The file isn't one whole picture that can be stripped.
pub data Unstrippable {}
