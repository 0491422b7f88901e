// Compiles signal definitions into tables that pack physical values into frames and unpack them.

pub module
