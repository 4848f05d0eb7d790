// Values that several modules' tests share.
import ./brief { Brief, Kbps, Picture, Quality, Scene, Score }
import ./tradeoffs { Point, Report, Setting }

pub const small = Picture { width: 640, height: 360 }
pub const medium = Picture { width: 1280, height: 720 }
pub const large = Picture { width: 1920, height: 1080 }

// Its scenes last 8 s in all, so 1,000 bytes are 1 kbps.
pub fn film() -> Brief {
  Brief {
    name: "Cup final",
    source: "films/final.mov",
    scenes: [
      Scene { start_ms: 0, duration_ms: 2_000 },
      Scene { start_ms: 60_000, duration_ms: 6_000 },
    ],
    pictures: [small, medium, large],
    connections_kbps: [500, 2_000, 6_000],
    trial_budget: 200,
  }
}

// Returns a point of `film`, whose encoder delivered just the rate that it was asked for.
pub fn point(kbps: Kbps, quality: Quality, picture: Picture = medium) -> Point {
  Point { setting: Setting { picture, kbps }, bytes: kbps * 1_000, quality }
}

// Generated points lie on a coarse grid, so that they often tie and often sit right on a limit.
pub type Notch = Int where 1 <= it <= 20

pub fn grid_points(notches: [(Notch, Notch)]) -> List<Point> {
  notches.map(((size, quality)) => point(size * 500, Quality.units(quality * 500)))
}

// `motion` is how hard the footage is to compress.
pub table Footage | motion: F64 {
  cartoon         | 0.1
  football        | 1.0
}

// A made-up encoder. A larger picture can look better, but needs more bits to get there. Later
// scenes are harder, and every encode overshoots its rate by 2%.
pub fn Footage.encode(self, setting: Setting, scene: Scene) -> Report {
  detail = F64(setting.picture.area()) / F64(large.area())
  ceiling = 100.0 * min(detail, 1.0).pow(0.12)
  needed_kbps = 1_800.0 * @motion * detail.pow(0.6) * (1.0 + F64(scene.start_ms) / 600_000.0)
  score = ceiling * (1.0 - (-F64(setting.kbps) / needed_kbps).exp())
  Report {
    bytes: (setting.kbps * scene.duration_ms * 102).ceil_div(800),
    quality: Score.from_float(score, :half_even) else panic("a score is finite"),
  }
}
