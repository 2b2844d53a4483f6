// Rules to start from, as text for `Rules.parse`. They cover the regular patterns and some common
// names. Add lines to the end for the names that your own data has. Both end in their [family]
// section, so put the line [given] before any given names.

pub module

pub const russian: Str = embed "samples/russian.txt"
pub const polish: Str = embed "samples/polish.txt"
