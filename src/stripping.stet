// Takes the notes out of a picture, such as its date and its camera, and leaves what's needed to
// show it.
import ./pictures/jpeg
import ./pictures/picture { Stripped, Unstrippable, kind_of }
import ./pictures/png
import ./pictures/tiff

// Returns none unless the file is one whole picture of the kind that its extension names.
pub fn strip(file: [u8], extension: Str) -> Stripped? {
  claim never panics
  claim terminates

  kind = try kind_of(extension)
  {
    match kind {
      :jpeg => jpeg.strip(file)
      :png => png.strip(file)
      :tiff => tiff.strip(file)
    }
  } catch Unstrippable(_) {
    none
  }
}
