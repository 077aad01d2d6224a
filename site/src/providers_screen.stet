// The officers' register of phone companies and their agents.
import avatar { Avatar }
import icons { Icon }
import widgets/dialog
import ../../src/providers { Agent, Listing }
import ./layout { Field, FormButtons, FormDialog, Shell }

view ProvidersScreen() at "/providers" in Shell {
  live listings = await Server.providers.list()

  <title>"Providers"</title>
  <header>
    <hgroup>
      <h1>"Providers"</h1>
      <p>"A provider's agents see all of its cases, and write its account in each."</p>
    </hgroup>
    <form
      class="row"
      on.submit={
        _ = await Server.providers.add(form)
        form.reset()
      }
    >
      <div>
        <input name="name" aria-label="Company's name" placeholder="Company's name" required/>
      </div>
      <button class="primary">"Add provider"</button>
    </form>
  </header>
  if @listings.is_empty() { <p class="empty">"No providers yet."</p> }
  <div class="provider-cards">
    for listing in @listings { <ProviderCard listing={listing}/> }
  </div>
}

view ProviderCard(listing: Listing) {
  var is_adding = false

  <div class="card stack">
    <div class="row">
      <h2>{listing.name}</h2>
      <button
        class="small end"
        aria-label="Add an agent for {listing.name}"
        on.click={@is_adding = true}
      >
        <Icon name={icons.user_plus}/>"Add an agent"
      </button>
    </div>
    if listing.agents.is_empty() {
      <p class="muted">"Nobody can answer for this provider until it has an agent."</p>
    } else {
      <ul class="list">
        for agent in listing.agents { <AgentRow listing={listing} agent={agent}/> }
      </ul>
    }
    if @is_adding {
      <AgentDialog listing={listing} on.close={@is_adding = false}/>
    }
  </div>
}

view AgentRow(listing: Listing, agent: Agent) {
  action remove() {
    skip if running

    detail = "They'll no longer see any of {listing.name}'s cases."
    if await dialog.confirm(
      "Remove {agent.name}?",
      detail: detail,
      accept: "Remove agent",
      is_destructive: true,
    ) {
      await Server.providers.remove_agent(listing.id, agent.id)
    }
  }

  <li>
    <Avatar name={agent.name}/>
    <div>{agent.name}<small>{agent.email}</small></div>
    <button class="ghost small" aria-label="Remove {agent.name}" on.click={remove()}>
      "Remove"
    </button>
  </li>
}

view AgentDialog(listing: Listing, on.close) {
  <FormDialog title="New agent for {listing.name}" on.close={on.close()}>
    <form
      on.submit={
        await Server.providers.add_agent(listing.id, form)
        on.close()
      }
    >
      <Field label="Agent's name" name="name" required autocomplete="off"/>
      <Field
        label="Agent's email"
        hint="If they're new here, they get an invitation."
        name="email"
        type="email"
        required
        autocomplete="off"
      />
      <FormButtons label="Add agent" on.cancel={on.close()}/>
    </form>
  </FormDialog>
}
