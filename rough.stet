// Arithmetic on quantities that are known only by their signs, and by which ones dwarf others.

pub module

import ./algebra/signs

pub type Signs = signs.Signs
