// The form on which an officer opens a case.
import locale
import router
import text_search
import widgets/combobox { Option, SearchableSelect }
import ../../share/record { days_of_notice }
import ../../src/intake
import ../../src/providers
import ./layout { Field, FormButtons, Shell }
import ./words { zone_label }

const usual_days_to_answer = 14

view NewCaseScreen() at "/new-case" in Shell {
  live listings = await Server.providers.list()
  live zones = await Server.intake.time_zones()
  var usual_due = locale.local_date(Clock.now())?.plus_days(usual_days_to_answer)

  <title>"Open a case"</title>
  <form
    class="long-form"
    on.submit={
      // allow(unchecked-edit): it only suggests a day and a time zone.
      id = await Server.intake.open(form)
      router.push("/cases/{id}")
    }
  >
    <h1>"Open a case"</h1>
    if @listings.is_empty() {
      <p class="alert warning">
        <span>"First " <a href="/providers">"add a provider"</a> "."</span>
      </p>
    }
    <div class="card stack">
      <h2>"The complaint"</h2>
      <Field label="Subject" name="subject" placeholder="No dial tone after the storm" required/>
      <div class="field-row">
        <Field label="Customer's name" name="customer_name" required autocomplete="off"/>
        <Field
          label="Customer's email"
          hint="If they're new here, they get an invitation."
          name="email"
          type="email"
          required
          autocomplete="off"
        />
      </div>
      <div class="field-row">
        <Picker
          label="Provider"
          name="provider_id"
          options={@listings.map(it => Option { value: it.id, label: it.name })}
        />
        <Field label="Phone number" name="line" type="tel" required autocomplete="off"/>
        <Picker
          label="Line's time zone"
          name="time_zone"
          options={@zones.map(zone_option)}
          initial={locale.zone_name().map(zone_option)}
        />
      </div>
    </div>
    <div class="card stack">
      <h2>"The terms"</h2>
      <div class="field-row">
        <Field
          label="Hourly rate ($)"
          hint="Paid by the minute."
          name="terms.hourly_rate"
          inputmode="decimal"
          required
        />
        <Field
          label="Grace period (minutes)"
          hint="Unpaid at the start of each outage."
          name="terms.grace_minutes"
          inputmode="numeric"
          required
        />
        <Field
          label="Accounts due by"
          hint="At least {days_of_notice} days from today. After that, you can go on without one."
          name="due"
          type="date"
          value={@usual_due}
          required
        />
      </div>
    </div>
    <FormButtons label="Open case" on.cancel={router.push("/")}/>
  </form>
}

fn zone_option(name: Text) -> Option { Option { value: name, label: zone_label(name) } }

view Picker(label: Str, name: HtmlName, options: List<Option>, initial: Option? = none) {
  var search = ""
  live matches = options.filter(it => text_search.contains(it.label, @search))

  <div class="field">
    <label for={name}>{label}</label>
    <SearchableSelect
      id={name}
      name={name}
      options={@matches[..min(@matches.size, 100)]}
      initial={initial}
      placeholder="Type to search"
      on.search={@search = value}
      required
    />
  </div>
}
