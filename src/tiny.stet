// Processors can take a hundred times as long over a subnormal float, which is one below about
// 2e-308. A weight that's being trained toward 0 would become one, and stay so for the whole run.

// This is far enough above the subnormals that products with ordinary numbers don't reach them.
const limit = 1e-200

// Takes a tiny number as 0, and leaves any other as it is, even if it isn't finite.
pub fn flush(number: F64) -> F64 {
  if number.abs() < limit { 0.0 } else { number }
}
