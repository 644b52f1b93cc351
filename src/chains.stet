// Traces each parcel that's turned away back to the shortage that began it.

import ./network { Refusal }

// A parcel that found no room at a site.
pub data Overflow {
  parcel: Int,
  site: Int,
  at: Moment,
  cause: Cause,
  // The original shortage behind it.
  shortage: Int,
  // Where it was redirected to. With none, its delivery failed, or it's a return that was refused.
  sent_to: Int?,
}

pub spec fn Overflow.refusal(self) -> Refusal { Refusal { parcel: @parcel, site: @site, at: @at } }

// The first three causes begin a chain. The others hold the overflow before this one in its chain.
pub type Cause =
  | full         // There's no room, and no redirected parcel or closed door is to blame.
  | too_large    // The site has no door that fits, open or closed.
  | closed(Int)  // This door is empty and fits, but is closed or barred.
  // That overflow's parcel was sent here, and has a door that this could have had.
  | displaced(Int)
  | continued(Int)  // That overflow sent this parcel here, and the room was gone when it came.

// A time when a site was short of room for its own parcels. All that it turned away at that moment
// share it, unless a redirected parcel is to blame.
pub data Shortage { site: Int, at: Moment }

pub type Chains {
  pub readonly overflows: List<Overflow> = [],
  pub readonly shortages: List<Shortage> = [],
  // Each site's latest shortage.
  latest: Map<Int, Int> = Map(),
}
  claim lead_back_to_shortages(@overflows, @shortages)
  claim every _, number in @latest { 0 <= number < @shortages.size }
  claim every site, number in @latest { @shortages[number].site == site }

// Each overflow either is at the site and time of its shortage, or follows an earlier overflow that
// has the same shortage. So a chain can't loop, or change its shortage on the way.
pub spec fn lead_back_to_shortages(overflows: [Overflow], shortages: [Shortage]) -> Bool {
  every number, overflow in overflows {
    0 <= overflow.shortage < shortages.size
      and shortages[overflow.shortage].at <= overflow.at
      and match overflow.cause {
        :full | :too_large | :closed(_) => shortages[overflow.shortage]
          == Shortage { site: overflow.site, at: overflow.at }
        :displaced(earlier) | :continued(earlier) =>
          0 <= earlier < number and overflows[earlier].shortage == overflow.shortage
      }
  }
}

pub fn Chains.new() -> Chains { Chains {} }

// Adds an overflow to the chain that its cause names, or else to its site's own shortage, and
// returns its number.
pub fn Chains.record(
  edit self,
  parcel: Int,
  site: Int,
  at: Moment,
  cause: Cause,
  sent_to: Int?,
) -> Int {
  proved require if cause is :displaced(earlier) | :continued(earlier) {
    0 <= earlier < @overflows.size
  }

  proved require every shortage in @shortages { shortage.at <= at }
  claim result == (old @overflows).size and @overflows.size == result + 1
  claim @overflows[..result] == old @overflows
  claim @overflows[result] == Overflow { ..@overflows[result], parcel, site, at, cause, sent_to }

  shortage = match cause {
    :full | :too_large | :closed(_) => @shortage_at(site, at)
    :displaced(earlier) | :continued(earlier) => @overflows[earlier].shortage
  }

  @overflows.push(Overflow { parcel, site, at, cause, shortage, sent_to })
  @overflows.size - 1
}

fn Chains.shortage_at(edit self, site: Int, at: Moment) -> Int {
  if @latest.get(site) is some(number) and @shortages[number].at == at { return number }
  @latest[site] = @shortages.size
  @shortages.push(Shortage { site, at })
  @shortages.size - 1
}
