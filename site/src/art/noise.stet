// Solid noise. It's a function of a point in space, so a pattern runs on over the cube's edges.
import shading { Vec3, mix }
import ../rules/luck

const period = 32

const lattice: List<u8> = List.filled_by(period * period * period, i => u8.wrap(luck.branch(1, i)))

// It's from 0 to 1, with about `scale` bumps in a unit of length.
pub fn noise(point: Vec3, scale: F32) -> F32 {
  // The lattice is tilted, or its rows would line up with the faces and show.
  (x, along_x) = cell((0.80 * point.y + 0.60 * point.z) * scale)
  (y, along_y) = cell((-0.80 * point.x + 0.36 * point.y - 0.48 * point.z) * scale)
  (z, along_z) = cell((-0.60 * point.x - 0.48 * point.y + 0.64 * point.z) * scale)
  near = mix(along_row(x, y, z, along_x), along_row(x, y + 1, z, along_x), along_y)
  far = mix(along_row(x, y, z + 1, along_x), along_row(x, y + 1, z + 1, along_x), along_y)
  mix(near, far, along_z) / 255
}

// Which cell a coordinate is in, and how far across it, eased at both ends.
inline fn cell(coordinate: F32) -> (Int, F32) {
  shifted = coordinate + 512
  whole = shifted.to_int_clamped(0, 1024)
  part = shifted - F32(whole)
  (whole, part * part * (3 - 2 * part))
}

inline fn along_row(x: Int, y: Int, z: Int, part: F32) -> F32 {
  row = ((z & (period - 1)) * period + (y & (period - 1))) * period
  mix(F32(lattice[row + (x & (period - 1))]), F32(lattice[row + ((x + 1) & (period - 1))]), part)
}
