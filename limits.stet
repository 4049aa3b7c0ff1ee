// How far a coordinate's pieces may be from 2^0, either way. The limits are in rising order, and
// each leaves room for what can be worked out from a coordinate that's within the one before.
//
// Those that end in `level` count levels of 64 bits, and those that end in `exponent` count bits.

// 2^63 bits. Scaling can reach any power of two that an Int can name, and is refused beyond that.
internal const max_scaled_level = 1 << 57

// 2^66 bits. Sums and midpoints can take a coordinate a little past the limit on scaling, and its
// text and JSON still have to be read back.
internal const max_text_exponent: i128 = 1 << 66

// 2^67 bits. They can take one past the limit on text too, and what's saved as bytes still has to
// be loaded. Without any limit, damaged bytes could put a piece where the next sum would panic.
internal const max_saved_exponent: i128 = 1 << 67

// 1.25 * 2^67 bits. A sum or a midpoint needs no refusal, because it takes 64 of them in a row to
// spread by a level, and so more than 2^64 to get this far from what can be loaded. Multiplying by
// a coordinate that's beyond this would panic.
internal const max_factor_level = 5 << 59

// 1.25 * 2^68 bits. Multiplying two coordinates adds their levels. No piece goes beyond this.
internal const max_product_level = 2 * max_factor_level
