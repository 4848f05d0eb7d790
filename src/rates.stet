// The arithmetic of the data rates that trials are ordered at.
import ./brief { Brief, Kbps }
import ./tradeoffs { Point, Setting }

// Encoders overshoot a little, so a trial asks for this much of a connection's speed.
const aim_percent = 95

// Two rates that are this close teach the same about a picture size.
const same_rate_percent = 4

pub fn rate_for(connection: Kbps) -> Kbps { (connection * aim_percent).ceil_div(100) }

pub fn top_rate(brief: Brief) -> Kbps {
  rate_for(brief.connections_kbps[brief.connections_kbps.size - 1])
}

// Returns the point's picture size at a rate for this connection, less what its encoder overshot
// by. It never makes up for an undershoot, since the rest of the film may use all that's asked for.
pub fn aimed_at(brief: Brief, point: Point, connection: Kbps) -> Setting {
  asked = point.setting.kbps
  delivered = max(asked, brief.kbps_of(point.bytes))
  Setting { ..point.setting, kbps: (rate_for(connection) * asked).ceil_div(delivered) }
}

pub fn midway(low: Kbps, high: Kbps) -> Kbps { (low * high).isqrt() }

pub fn tenth_less(kbps: Kbps) -> Kbps { (kbps * 9).ceil_div(10) }

// Whether none of the others has this picture size at nearly this rate.
pub fn is_new(setting: Setting, others: [Setting]) -> Bool {
  not others.any(other => {
    other.picture == setting.picture
      and (other.kbps - setting.kbps).abs() * 100 <= other.kbps * same_rate_percent
  })
}
