import unicode

// Shrinks the type if a name would be wider than `room`, going by the width of an average letter.
pub fn fitted_size(name: Str, size: Int, room: Int) -> F64 {
  min(F64(size), F64(room) / (0.58 * F64(unicode.display_width(name))))
}

expect fitted_size("Roof", 14, 190) == 14.0
expect fitted_size("Roof".repeat(10), 14, 190) < 9.0
