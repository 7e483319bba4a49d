import ./dimensions { Dimensions }

pub const small = Dimensions { width: 100, height: 100, depth: 100 }
pub const medium = Dimensions { width: 200, height: 200, depth: 200 }
pub const large = Dimensions { width: 400, height: 400, depth: 400 }
