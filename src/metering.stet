// What meters save by limiting households.
import ./network { Kilowatts }
import ./profile { LoadPercent }

// These limits keep households times watts from overflowing. A limit of 0 W would be an outage that
// escaped the rules for outages.
pub type Households = Int where 0 <= it <= 1_000_000_000
pub type Watts = Int where 1 <= it <= 1_000_000_000

// Each of these households draws `usual_watts`, and its meter can hold it to `limit_watts`.
pub data Meters { households: Households, usual_watts: Watts, limit_watts: Watts }

// Whether the households draw no more than their area's load.
pub fn Meters.fit_in(self, load_kw: Kilowatts) -> Bool {
  @households * @usual_watts <= load_kw * 1000
}

// What they save while each household draws `percent` of its usual watts. It rounds down, so that
// the grid is never promised a kilowatt that isn't there.
pub fn Meters.saved_kw(self, percent: LoadPercent = 100) -> Int {
  claim 0
    <= result * 1000
    <= @households * max(@usual_watts * percent / 100 - @limit_watts, 0)
    < result * 1000 + 1000

  drawn_watts = @usual_watts * percent / 100
  @households * max(drawn_watts - @limit_watts, 0) / 1000
}
