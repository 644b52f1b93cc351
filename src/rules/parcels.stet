// That no parcel is lost, or is in two places. These terms are only for claims.

import ../network { Stay }
import ../report { Status }
import ./endings { is_in_period }

// No parcel has two stays, and one has a stay exactly if its status says so.
pub spec fn statuses_match_stays(statuses: [Status], stays: [Stay]) -> Bool {
  (every stay in stays {
    0 <= stay.parcel < statuses.size and statuses[stay.parcel] == status_of(stay)
  })
    and (every later, stay in stays {
      every earlier in 0..later { stays[earlier].parcel != stay.parcel }
    })
    and every parcel, status in statuses {
      if status is :in_locker | :collected | :removed {
        any stay in stays { stay.parcel == parcel }
      }
    }
}

spec fn status_of(stay: Stay) -> Status {
  end = stay.ended_at else return :in_locker
  if is_in_period(stay, end) { :collected } else { :removed }
}
