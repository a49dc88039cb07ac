// The paths that the pen follows for curved symbols.

// Each point is (x, y, the pen's width), in staff spaces, and y grows downward.
pub type Outline = List<(F64, F64, F64)>

pub fn upside_down(outline: Outline) -> Outline { outline.map(((x, y, width)) => (x, -y, width)) }

// A flag's origin is the tip of its stem. The short one goes outside another flag.
pub const flag: Outline = [
  (0.08, 0.15, 0.14),
  (0.24, 0.75, 0.4),
  (0.75, 1.4, 0.26),
  (1.0, 2.05, 0.14),
  (0.82, 2.7, 0.08),
]

pub const short_flag: Outline = [
  (0.08, 0.15, 0.14),
  (0.24, 0.65, 0.36),
  (0.75, 1.2, 0.24),
  (1.02, 1.8, 0.13),
  (0.95, 2.25, 0.08),
]

pub const flat_bowl: Outline = [
  (0.1, -0.2, 0.1),
  (0.42, -0.45, 0.17),
  (0.68, -0.22, 0.28),
  (0.5, 0.22, 0.2),
  (0.08, 0.6, 0.1),
]
