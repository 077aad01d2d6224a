// The officers' register of phone companies.
import ../../src/providers
import ./layout { Shell }

view ProvidersScreen() at "/providers" in Shell {
  live listings = await Server.providers.list()

  <title>"Providers"</title>
  <h1>"Providers"</h1>
  if @listings.is_empty() { <p class="empty">"No providers yet."</p> }
  for listing in @listings { <h2>{listing.name}</h2> }
}
