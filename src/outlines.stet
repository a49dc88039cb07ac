// The paths that the pen follows for curved symbols.

// Each point is (x, y, the pen's width), in staff spaces, and y grows downward.
pub type Outline = List<(F64, F64, F64)>

pub fn upside_down(outline: Outline) -> Outline { outline.map(((x, y, width)) => (x, -y, width)) }

// A flag's origin is the tip of its stem. The short one goes outside another flag.
pub const flag: Outline = [
  (0.08, 0.15, 0.16),
  (0.36, 0.72, 0.36),
  (0.8, 1.3, 0.24),
  (1.0, 1.95, 0.14),
  (0.85, 2.55, 0.08),
]

pub const short_flag: Outline = [
  (0.08, 0.15, 0.16),
  (0.38, 0.65, 0.34),
  (0.82, 1.15, 0.2),
  (1.0, 1.75, 0.08),
]

pub const flat_bowl: Outline = [
  (0.1, -0.2, 0.1),
  (0.42, -0.45, 0.17),
  (0.68, -0.22, 0.28),
  (0.5, 0.22, 0.2),
  (0.08, 0.6, 0.1),
]

// From the middle of the spiral, around the G line, up through the loop and down to the tail.
pub const treble_clef: Outline = [
  (1.25, 0.55, 0.08),
  (0.94, 0.12, 0.14),
  (1.08, -0.42, 0.24),
  (1.62, -0.68, 0.32),
  (2.22, -0.42, 0.3),
  (2.46, 0.2, 0.2),
  (2.14, 0.8, 0.13),
  (1.4, 1.0, 0.1),
  (0.6, 0.7, 0.14),
  (0.17, -0.1, 0.24),
  (0.42, -1.0, 0.34),
  (1.1, -1.75, 0.36),
  (1.72, -2.5, 0.26),
  (1.98, -3.4, 0.14),
  (1.74, -4.2, 0.28),
  (1.28, -3.7, 0.2),
  (1.16, -2.8, 0.13),
  (1.45, -1.0, 0.12),
  (1.8, 1.0, 0.12),
  (1.88, 1.95, 0.12),
  (1.48, 2.48, 0.12),
  (0.85, 2.35, 0.14),
]

pub const bass_clef: Outline = [
  (0.2, -0.05, 0.14),
  (0.45, -0.7, 0.13),
  (1.1, -0.97, 0.14),
  (1.72, -0.6, 0.36),
  (1.88, 0.2, 0.46),
  (1.5, 1.2, 0.32),
  (0.8, 1.92, 0.17),
  (0.1, 2.4, 0.08),
]

pub const quarter_rest: List<Outline> = [
  [(0.3, -1.5, 0.1), (0.85, -0.8, 0.14)],
  [(0.76, -0.76, 0.3), (0.5, -0.4, 0.46), (0.36, -0.06, 0.3)],
  [(0.28, -0.02, 0.14), (0.9, 0.75, 0.1)],
  [(0.9, 0.75, 0.1), (0.42, 0.6, 0.3), (0.22, 0.95, 0.3), (0.55, 1.5, 0.08)],
]

// A digit is two spaces tall, and its origin is halfway up.
pub const digits: List<List<Outline>> = [
  [
    [
      (0.8, -0.85, 0.12),
      (0.38, -0.52, 0.34),
      (0.27, 0.0, 0.42),
      (0.38, 0.52, 0.34),
      (0.8, 0.85, 0.12),
    ],
    [
      (0.8, -0.85, 0.12),
      (1.22, -0.52, 0.34),
      (1.33, 0.0, 0.42),
      (1.22, 0.52, 0.34),
      (0.8, 0.85, 0.12),
    ],
  ],
  [
    [(0.1, -0.3, 0.14), (0.62, -0.82, 0.18)],
    [(0.72, -0.72, 0.42), (0.72, 0.7, 0.42)],
    [(0.24, 0.8, 0.18), (1.2, 0.8, 0.18)],
  ],
  [
    [
      (0.32, -0.42, 0.4),
      (0.42, -0.74, 0.16),
      (0.85, -0.82, 0.16),
      (1.24, -0.45, 0.42),
      (0.8, 0.15, 0.26),
      (0.2, 0.72, 0.2),
    ],
    [(0.26, 0.72, 0.32), (1.34, 0.72, 0.32)],
  ],
  [
    [(0.32, -0.5, 0.38), (0.72, -0.83, 0.14), (1.18, -0.48, 0.4), (0.65, -0.03, 0.16)],
    [(0.65, -0.03, 0.16), (1.24, 0.42, 0.42), (0.74, 0.83, 0.14), (0.28, 0.5, 0.4)],
  ],
  [
    [(0.78, -0.76, 0.32), (0.1, 0.42, 0.16)],
    [(0.1, 0.44, 0.18), (1.55, 0.44, 0.18)],
    [(1.08, -0.3, 0.34), (1.08, 0.76, 0.38)],
  ],
  [
    [(0.36, -0.74, 0.3), (1.22, -0.74, 0.3)],
    [(0.3, -0.78, 0.18), (0.25, -0.02, 0.18)],
    [
      (0.25, -0.02, 0.14),
      (0.8, -0.15, 0.18),
      (1.24, 0.35, 0.42),
      (0.76, 0.83, 0.14),
      (0.28, 0.54, 0.38),
    ],
  ],
  [six],
  [
    [(0.22, -0.72, 0.32), (1.32, -0.72, 0.32)],
    [(1.38, -0.66, 0.18), (0.86, 0.1, 0.28), (0.66, 0.72, 0.44)],
  ],
  [
    [
      (0.8, -0.85, 0.14),
      (0.36, -0.48, 0.28),
      (0.8, -0.03, 0.34),
      (1.28, 0.44, 0.32),
      (0.8, 0.85, 0.14),
    ],
    [
      (0.8, -0.85, 0.14),
      (1.24, -0.48, 0.22),
      (0.8, -0.03, 0.14),
      (0.3, 0.44, 0.24),
      (0.8, 0.85, 0.14),
    ],
  ],
  [six.map(((x, y, width)) => (1.58 - x, -y, width))],
]

const six: Outline = [
  (1.2, -0.56, 0.36),
  (0.82, -0.84, 0.14),
  (0.38, -0.5, 0.3),
  (0.27, 0.1, 0.42),
  (0.42, 0.62, 0.32),
  (0.84, 0.85, 0.14),
  (1.28, 0.42, 0.38),
  (0.92, -0.04, 0.16),
  (0.4, 0.14, 0.14),
]
