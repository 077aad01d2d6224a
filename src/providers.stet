// The register of phone companies.
import server/backend { Staff }
import ./state { State }

pub data Listing { key id: Text, name: Text }

export query list(_: Staff, db: State) -> List<Listing> {
  listings = db.providers.all().map(row => Listing { id: row.key(), name: row.value().name })
  listings.sorted_by(listing => listing.name.lower_ascii())
}
