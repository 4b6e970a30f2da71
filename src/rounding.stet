// Terms for claims about rounded figures. Claims work on a decimal's `units`, which are whole
// numbers, so their arithmetic is exact.

// Whether no whole number is closer than `rounded` to the quotient. The divisor is positive.
pub spec fn is_nearest(rounded: Int, dividend: Int, divisor: Int) -> Bool {
  -divisor <= 2 * (rounded * divisor - dividend) <= divisor
}
