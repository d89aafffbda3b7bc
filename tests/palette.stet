// The colors that the tests and the scripts in test/ draw with.

import symmetry { Color }

pub const white = Color.hex(0xffffff)
pub const black = Color.hex(0x000000)
pub const red = Color.hex(0xff0000)
pub const green = Color.hex(0x00ff00)
pub const blue = Color.hex(0x0000ff)
pub const rose = Color.hex(0xff0000, 128)

// Rose, laid once over white.
pub const pink = Color.hex(0xff7f7f)
