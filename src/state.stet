// What the server saves. Rows are held in memory, and each change is synced to a log on disk before
// the reply is sent. state/rules.stet says how they may change.
import system
import unicode
import server/members
import server/private_rows { Private }
import server/saved_state
import server/store
import ../share/dispute { Side }
import ../share/record { AgentChange, Event, Happening }
import ./case { Actor, Case, Departure }
import ./case_rules
import ./phone
import ./roles { Role }

part state/people
part state/rules

// A form shows the message that follows each `where`.
pub type UserName = Text
  where not it.is_blank() and it.char_count() <= 100, "Enter a name of up to 100 characters."

// A phone company.
pub data Provider { name: UserName }

pub data CaseIndexes {
  customer: store.Index<Text>,
  provider: store.Index<Text>,
  line: store.Index<Text>,
}

pub CaseIndexes is store.Indexes<Text, Private<Case>> {
  fn add_keys(edit self, _id: Text, stored: Private<Case>) {
    case = stored.read_for_index(@customer)
    @customer.add(case.customer.id)
    @provider.add(case.provider.id)
    if phone.digits_of(case.particulars.line) is some(digits) { @line.add(digits) }
  }
}

pub data EmployerIndexes { provider: store.Index<Text> }

pub EmployerIndexes is store.Indexes<Text, Text> {
  fn add_keys(edit self, _user_id: Text, provider_id: Text) { @provider.add(provider_id) }
}

pub data AddressIndexes { folded: store.Index<Text> }

pub AddressIndexes is store.Indexes<Text, Text> {
  fn add_keys(edit self, _user_id: Text, address: Text) { @folded.add(unicode.name_key(address)) }
}

pub type State {
  // By user id. Show these to others, and not email addresses.
  pub names: store.Table<Text, UserName> = store.Table(),
  pub providers: store.Table<Text, Provider> = store.Table(),  // by id

  // The id of the provider that each agent acts for, by user id.
  pub employers: store.Table<Text, Text, store.InMemory, EmployerIndexes> = store.Table(),

  // By user id. These keep a former agent from judging the cases that they were a side in.
  pub departures: store.Table<Text, List<Departure>> = store.Table(),

  // Each sign-in's email address, by user id. It stays when an invitation is withdrawn, since the
  // address may come back under a new id.
  pub addresses: store.Table<Text, Text, store.InMemory, AddressIndexes> = store.Table(),

  // When each person who hasn't accepted yet was last invited, by user id.
  pub invitations: store.Table<Text, Moment> = store.Table(),

  // By id. Only access.stet and the rules can look inside these.
  pub cases: store.Table<Text, Private<Case>, store.InMemory, CaseIndexes> = store.Table(),
}

pub State is store.Tables

pub const database = saved_state.Database<State>.new()

// Users sign in with an email address that they've shown is theirs. Their session is in a cookie.
pub const store_options: saved_state.Options = saved_state.Options {
  members: members.Options {
    token_transport: :cookie,
    names: :confirmed_emails,
    // Any admin can demote or disable the rest, so that one who leaves can be removed.
    top_role: Role.admin.rank(),
  },

  // A change of agents saves each of the provider's undecided cases. With a limit, an agent could
  // fill those until nobody could remove them.
  max_change_bytes: system.no_limit,
}

pub fn State.save_case(edit self, id: Str, take case: Case) {
  @cases.put(id, Private(case.customer.id, case))
}

pub spec fn State.saved_case(self, id: Str) -> Case? { inside(try @cases.row(id)) }

fn inside(stored: Private<Case>) -> read Case {
  stored.read(private_rows.read_as(stored.owner)) else panic("its owner can read any row")
}
