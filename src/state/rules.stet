// How the saved data may change. What each rule about a case means is in case_rules.stet.
part of state

pub State is saved_state.Stored {
  keeps_members = true
  keeps_jobs = true
  keeps_files = true
  staff_role = Role.officer.rank()  // The lowest rank for an export that takes `Staff`.

  // This runs after every change, and a change that breaks a rule saves nothing. Each
  // `proved require` has `stet prove` show that no mutation ever tries. That only works for
  // the lines of this very function, so the groups below can't be functions of their own.
  fn rules(before: State, after: State, edit tx: saved_state.Tx) {
    State { names, providers, employers, departures, addresses, invitations: _, cases } = after
    actor = before.actor(tx.user_id, tx.role)

    // ## Names, and the register of providers

    only_own_name = names.all_changes(before.names, (member_id, _, _) => member_id == tx.user_id)
    tx.guard_rule("only an officer can set someone else's name", only_own_name or actor.is_officer)

    kept_register = tx.keeps_rule(
      "only an officer keeps the register of providers",
      providers.all_changes(before.providers, (_, _, _) => actor.is_officer)
        and employers.all_changes(before.employers, (_, _, _) => actor.is_officer),
    )
    proved require kept_register

    kept_opponents = tx.keeps_rule(
      "the customer in an undecided case doesn't change who acts for its provider",
      employers.all_changes(before.employers, (_, was, now) => {
        not before.is_opposing(tx.user_id, was) and not before.is_opposing(tx.user_id, now)
      }),
    )
    proved require kept_opponents

    // An officer reads every case. The store keeps the roles, so this one is checked and not
    // proved.
    keeps_agents_apart = tx.members.new_roles().all(it => after.may_have_rank(it.id, it.role))
      and employers.all_changes(before.employers, (id, _, _) => {
        after.may_have_rank(id, tx.members.get(id)?.role else Role.member.rank())
      })

    tx.guard_rule("no provider's agent is an officer", keeps_agents_apart)

    // ## Agents' comings and goings, and the addresses that they're known by

    kept_departures = tx.keeps_rule(
      "an agent's leaving is recorded, and never forgotten",
      employers.all_changes(before.employers, (id, was, now) => {
        provider_id = was else return true
        now == was or after.departures_of(id).has(Departure { provider_id, at: tx.now })
      })
        and departures.all_changes(before.departures, (id, _, _) => {
          before.departures_of(id).all(it => after.departures_of(id).has(it))
        }),
    )
    proved require kept_departures

    kept_agents_in_sight = tx.keeps_rule(
      "an undecided case's history names each agent who joins or leaves its provider, and who did it",
      employers.all_changes(before.employers, (id, was, now) => {
        now == was
          or (all_undecided(before, after, now, (old_case, new_case) => {
            case_rules.adds_line(old_case, new_case, after.line_about(tx, id, :added))
          })
            and all_undecided(before, after, was, (old_case, new_case) => {
              case_rules.adds_line(old_case, new_case, before.line_about(tx, id, :removed))
                or case_rules.adds_line(old_case, new_case, before.line_about(tx, id, :withdrawn))
            }))
      }),
    )
    proved require kept_agents_in_sight

    kept_addresses = tx.keeps_rule(
      "a sign-in's address is never changed or forgotten",
      addresses.all_old_rows(before.addresses, _ => false),
    )
    proved require kept_addresses

    // The store keeps the sign-ins too.
    knows_addresses = addresses.all_changes(
      before.addresses,
      (id, _, now) => now == tx.members.get(id)?.name,
    )
      and employers.all_changes(before.employers, (id, _, _) => addresses.has(id))
      and cases.all_changes(before.cases, (_, _, _) => before.addresses.has(tx.user_id))

    tx.guard_rule(
      "the address of each agent, and of whoever changes a case, is known",
      knows_addresses,
    )

    // ## A case's record

    kept_openings = tx.keeps_rule(
      "a case is opened empty by its officer with seven days' notice, and is never deleted",
      cases.all_changes(before.cases, (_, was, now) => {
        now is some(stored)
          and (was is not none or case_rules.is_opened_properly(inside(stored), actor, tx.now))
      }),
    )
    proved require kept_openings

    kept_decisions = tx.keeps_rule(
      "nothing in a decided case changes",
      all_edits(before, after, (was, _) => was.decision is none),
    )
    proved require kept_decisions

    kept_past = tx.keeps_rule(
      "a case keeps its sides and its history",
      all_edits(before, after, (was, now) => case_rules.keeps_its_past(was, now)),
    )
    proved require kept_past

    kept_record = tx.keeps_rule(
      "every change to a case adds to its history, unless it's only to a draft",
      all_edits(before, after, (was, now) => case_rules.records_each_step(was, now)),
    )
    proved require kept_record

    // ## Statements

    kept_statements = tx.keeps_rule(
      "only its own side changes a statement, and only while it's a draft",
      all_edits(before, after, (was, now) => case_rules.only_sides_write(was, now, actor)),
    )
    proved require kept_statements

    kept_standings = tx.keeps_rule(
      "only its own side submits a statement, and only the officer closes or reopens one",
      all_edits(before, after, (was, now) => case_rules.is_handed_in_properly(was, now, actor)),
    )
    proved require kept_standings

    // ## Due dates

    kept_deadlines = tx.keeps_rule(
      "a statement isn't closed until its due date, and any time given to a new agent, has ended",
      all_edits(before, after, (was, now) => case_rules.closes_only_when_late(was, now, tx.now)),
    )
    proved require kept_deadlines

    kept_due_dates = tx.keeps_rule(
      "a due date is never set to a day that has ended",
      cases.all_changes(before.cases, (_, was, now) => {
        stored = now else return true
        case_rules.sets_no_past_due_date(
          was.map(it => inside(it).particulars.due),
          inside(stored),
          tx.now,
        )
      }),
    )
    proved require kept_due_dates

    kept_notice = tx.keeps_rule(
      "reopening a statement or bringing a due date forward leaves seven days",
      all_edits(before, after, (was, now) => case_rules.gives_notice(was, now, tx.now)),
    )
    proved require kept_notice

    // ## Rulings and awards

    kept_judging = tx.keeps_rule(
      "only a case's officer sets its terms, rules and decides",
      all_edits(before, after, (was, now) => case_rules.only_its_officer_judges(was, now, actor)),
    )
    proved require kept_judging

    kept_rulings = tx.keeps_rule(
      "a ruling is made only once both statements are in, and only on one of their disputes",
      all_edits(before, after, (was, now) => case_rules.rules_only_on_disputes(was, now)),
    )
    proved require kept_rulings

    kept_parts = tx.keeps_rule(
      "a ruling in part has a reason, and up to ten separate stretches inside its dispute",
      all_edits(before, after, (was, now) => case_rules.rules_in_part_properly(was, now)),
    )
    proved require kept_parts

    kept_rulings_current = tx.keeps_rule(
      "with both statements in, no ruling is kept if its dispute has gone or has more at stake",
      all_edits(before, after, (was, now) => case_rules.keeps_no_outdated_ruling(was, now)),
    )
    proved require kept_rulings_current

    kept_other_rulings = tx.keeps_rule(
      "a ruling stays until it's replaced or it lapses, and the history records a lapse",
      all_edits(
        before,
        after,
        (was, now) => case_rules.drops_only_lapsed_rulings(was, now, tx.now),
      ),
    )
    proved require kept_other_rulings

    kept_single_rulings = tx.keeps_rule(
      "a dispute has one ruling at most",
      all_edits(before, after, (was, now) => case_rules.keeps_one_ruling_each(was, now)),
    )
    proved require kept_single_rulings

    kept_awards = tx.keeps_rule(
      "an award waits for every ruling, and is what they come to",
      all_edits(before, after, (_, now) => case_rules.award_follows_rulings(now)),
    )
    proved require kept_awards
  }
}

// Whether they're the customer in an undecided case against that provider.
pub fn State.is_opposing(self, user_id: Str, provider_id: Text?) -> Bool {
  @cases.all_with_key(it => it.customer, user_id).values().any(stored => {
    inside(stored).decision is none and inside(stored).provider.id == provider_id
  })
}

fn State.may_have_rank(self, user_id: Str, rank: Int) -> Bool {
  rank < Role.officer.rank() or not @employers.has(user_id)
}

// Whether `rule` is true of each case that was edited, as it was and as it is now.
fn all_edits(before: State, after: State, rule: fn(Case, Case) -> Bool) -> Bool {
  after.cases.all_changes(before.cases, (_, old_row, new_row) => {
    (some(was), some(now)) = (old_row, new_row) else return true
    rule(inside(was), inside(now))
  })
}

// The same of each case that was undecided against that provider, whether or not it was edited.
fn all_undecided(
  before: State,
  after: State,
  provider_id: Text?,
  rule: fn(Case, Case) -> Bool,
) -> Bool {
  against = provider_id else return true
  before.cases.all_with_key(it => it.provider, against).keys().all(id => {
    (some(was), some(now)) = (before.cases.get(id), after.cases.get(id)) else return true
    inside(was).decision is not none or rule(inside(was), inside(now))
  })
}

pub fn State.line_about(self, tx: saved_state.Tx, agent_id: Str, how: AgentChange) -> Event {
  what = Happening.agent_changed(how, @names.get(agent_id) else "")
  Event { at: tx.now, by: @names.get(tx.user_id) else "", what }
}

// Queuing mail edits a `Tx`. The proofs of `State.rules` have to know that it leaves these alone,
// so each function that queues some claims this.
pub spec fn is_same_call(before: saved_state.Tx, after: saved_state.Tx) -> Bool {
  after.now == before.now and after.user_id == before.user_id and after.role == before.role
}
