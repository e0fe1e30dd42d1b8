// Chooses the events whose chains a change can affect.
import sql { Row }
import ./access { Events, Turn }

pub type Scope =
  | office
  | kind(Text)
  | case(Int)

  // That one, the one that it responds to, and those with a deadline that it may end, or whose
  // reasoning may name it.
  | event(Int)

pub fn events_in(turn: Turn, scope: Scope) -> sql.Rows<Events> {
  events = access.events().where("office_id = {turn.office_id}")
  match scope {
    :office => events
    :kind(code) => events.where("kind = {code}")
    :case(id) => events.where("case_id = {id}")
    :event(id) => events.where("""
      id = any(array(
        select id from {itself_and_what_it_responds_to(id)} own
        union all select id from {heads_it_may_end(turn, id)} ended
        union all select id from {heads_that_may_name_it(id)} naming))
      """)
  }
}

// ## What one changed event can affect

// The event that sets a chain off.
data Head is Row { id: Int }

fn itself_and_what_it_responds_to(id: Int) -> sql.Rows<Head> {
  """
    select unnest(array[changed.id, changed.responds_to]) as id
    from {access.events()} changed where changed.id = {id}
    """
}

// An event that responds to nothing may end any chain of its case that has its kind in an
// `ended_by`.
fn heads_it_may_end(turn: Turn, id: Int) -> sql.Rows<Head> {
  """
    select head.id
    from {access.events()} changed join {access.events()} head on head.case_id = changed.case_id
    where changed.id = {id} and changed.responds_to is null
      and (head.kind, changed.kind) in (
        select rule.event_kind, unnest(rule_version.ended_by)
        from {access.rules()} join {access.versions()} on rule_version.rule_id = rule.id
        where rule.office_id = {turn.office_id} and not rule_version.is_withdrawn)
    """
}

// A filing that responds to nothing may be named by any open deadline of its case that its kind
// would meet.
fn heads_that_may_name_it(id: Int) -> sql.Rows<Head> {
  """
    select head.id
    from {access.events()} changed join {access.events()} head on head.case_id = changed.case_id
    where changed.id = {id} and changed.responds_to is null and exists (
      select 1 from {access.deadlines()} join {access.rules()} on rule.id = deadline.rule_id
      where deadline.event_id = head.id and deadline.status = 'open' and rule.met_by = changed.kind)
    """
}
