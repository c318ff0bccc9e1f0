// Who holds which shares, as plain values.

// A count of shares. The limit keeps it exact for clients that read JSON numbers as floats.
pub type Shares = Int where 1 <= it <= 1_000_000_000_000_000

// How much of a company's votes or capital one share carries, next to a share of another class.
pub type Weight = Int where 0 <= it <= 1_000_000
