// The size of a parcel, or of the inside of a compartment.

// The upper limit lets every volume be worked out exactly.
pub type Millimeters = Int where 1 <= it <= 0xffff_ffff

pub data Dimensions { width: Millimeters, height: Millimeters, depth: Millimeters }

// A parcel isn't turned, so each side is compared with the same side of the compartment.
pub fn Dimensions.fits_in(self, space: Dimensions) -> Bool {
  claim result == not (@width > space.width or @height > space.height or @depth > space.depth)

  @width <= space.width and @height <= space.height and @depth <= space.depth
}

// In cubic millimeters. Of two compartments, the smaller is the one with less volume.
pub fn Dimensions.volume(self) -> i128 {
  claim result == @width * @height * @depth

  i128(@width) * i128(@height) * i128(@depth)
}
