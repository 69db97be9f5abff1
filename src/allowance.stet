// The allowance for rounding, wherever a length is compared with a limit that the designer gave.

// The least length that counts as reaching `limit`. Decimals are rounded as they're read, so a
// length that's exactly at a limit can come out just short of it.
pub fn least_reaching(limit: F64) -> F64 { limit * (1.0 - 1e-9) }
