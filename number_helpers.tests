// What the tests of private modules share. tests/helpers.tests can't see those modules.

import ./number { Number }

pub fn exact(text: Str) -> Number { Number.parse(text) else panic("that isn't a number") }
