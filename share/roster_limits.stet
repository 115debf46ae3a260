// How large a roster may be. The server decides by this, and the page doesn't send a larger file.

pub const max_people = 5_000
pub const max_bytes = 5_000_000

pub const too_large = "The file is larger than 5 MB."
