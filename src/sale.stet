// The cuttings that are on sale.
import server/backend { User }
import ../share/cutting { Details }
import ./access
import ./state { State }

pub data Listing { key id: Text, details: Details }

export query listings(_user: User?, db: State) -> List<Listing> by anyone {
  access.cuttings_on_sale(db).map(((id, saved)) => Listing { id, details: saved.details })
}
