// The files that are used when the presenter gives none of her own.
pub const stars: Str = embed "../samples/stars.csv"
pub const lines: Str = embed "../samples/lines.csv"
pub const dome: Str = embed "../samples/dome.json"
pub const seats: Str = embed "../samples/seats.csv"
