// The quantities that people enter. Their limits are far beyond any probe's, and keep sums exact.

// Milligrams, up to 100 tonnes.
pub type Mass = Int where 0 <= it <= 100_000_000_000
