// Turns a pair of vectors by an angle, in the plane that they span.
pub fn rotate(edit a: [F64], edit b: [F64], cosine: F64, sine: F64) {
  require a.size == b.size

  for i in 0..a.size {
    (x, y) = (a[i], b[i])
    a[i] = cosine * x - sine * y
    b[i] = sine * x + cosine * y
  }
}
