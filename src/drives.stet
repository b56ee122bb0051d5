// Terms for the claim that real travel is counted. None of this is built.

import ./fixes { Fix, separation, squared_separation }
import ./settings { Settings }

// A track that's plainly travel. It has no jump or outage, and no fix is within the noise radius
// or the stop area of an earlier one.
pub spec fn is_clear(track: [Fix], settings: Settings) -> Bool {
  settings.is_plausible(track)
    and (every i in 1..track.size { track[i].time - track[i - 1].time <= settings.max_outage })
    and every j in 0..track.size {
      every i in 0..j {
        not settings.is_noise(track[i], track[j]) and not is_near(track[i], track[j], settings)
      }
    }
}

pub spec fn is_near(earlier: Fix, fix: Fix, settings: Settings) -> Bool {
  reach = settings.stop_radius.units + fix.accuracy.units
  squared_separation(earlier.position(), fix.position()) <= reach * reach
}

// The millimeters along the first `count` fixes of a track.
pub spec fn length(track: [Fix], count: Int) -> Int {
  if count < 2 or count > track.size { return 0 }
  length(track, count - 1)
    + separation(track[count - 2].position(), track[count - 1].position()).units
}
