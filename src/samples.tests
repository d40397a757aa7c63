// The levels that come with the program.

pub const cloister: Str = embed "../levels/cloister.txt"
pub const crypt: Str = embed "../levels/crypt.txt"
pub const keep: Str = embed "../levels/keep.txt"
pub const treasury: Str = embed "../levels/treasury.txt"
