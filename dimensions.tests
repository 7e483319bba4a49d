const shoebox = Dimensions { width: 200, height: 120, depth: 330 }

test "a parcel fits a compartment of exactly its size" { expect shoebox.fits_in(shoebox) }

test "a millimeter too much on any side doesn't fit" {
  parcel = each(
    Dimensions { ..shoebox, width: 201 },
    Dimensions { ..shoebox, height: 121 },
    Dimensions { ..shoebox, depth: 331 },
  )

  expect not parcel.fits_in(shoebox) and shoebox.fits_in(parcel)
}

test "a parcel isn't turned to fit" {
  expect not Dimensions { width: 120, height: 200, depth: 330 }.fits_in(shoebox)
}

test "the largest volume is exact" {
  largest = Dimensions { width: 0xffff_ffff, height: 0xffff_ffff, depth: 0xffff_ffff }
  expect "{largest.volume()}" == "79228162458924105385300197375"
}
