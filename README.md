# lockers
A Stet package that runs a bank of parcel lockers, as SPEC.md describes.
