import ./samples { on }

fn version(effective_on: Str, transition: Transition) -> Candidate {
  Candidate { effective_on: on(effective_on), transition, last_on: on("2027-12-01") }
}

// The case was opened on 10 January and got a notice on 1 February. Under the first version, the
// last day to answer is 1 June.
fn verdict_on(second: Candidate, met_on: Str? = none) -> Verdict {
  met = met_on.map(date => on(date))
  facts = Facts {
    opened_on: on("2027-01-10"),
    event_on: on("2027-02-01"),
    met_on: met,
    has_start: true,
  }

  judge(second, facts, on("2027-06-01"))
}

test "each of the terms begins on the effective date itself" {
  expect verdict_on(version("2027-01-10", :new_cases)) == :case_is_new
  expect verdict_on(version("2027-01-11", :new_cases)) == :case_was_underway
  expect verdict_on(version("2027-02-01", :new_events)) == :event_is_new
  expect verdict_on(version("2027-02-02", :new_events)) == :event_was_earlier
  expect verdict_on(version("2027-06-01", :pending)) == :still_pending(on("2027-06-01"))
  expect verdict_on(version("2027-06-02", :pending)) == :already_expired(on("2027-06-01"))
}

test "a deadline that's met on the effective date was still pending" {
  change = version("2027-03-01", :pending)
  expect verdict_on(change, "2027-02-28") == :already_met(on("2027-02-28"))
  expect verdict_on(change, "2027-03-01").reaches()
}
