// The three kinds of picture that can be stripped and padded, and what their strippers share.

pub type Kind = jpeg | png | tiff

// The extension is in the form that the copies get.
pub table kind_of(extension: Str) -> Kind? {
  ".jpg" => :jpeg
  ".png" => :png
  ".tif" => :tiff
  else   => none
}

// A picture without its notes.
pub data Stripped { bytes: List<u8>, had_notes: Bool }

// The file isn't one whole picture that can be stripped.
pub data Unstrippable {}
