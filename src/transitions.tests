import ./samples { on }

fn version(effective_on: Str, transition: Transition, last_on: Str? = "2027-12-01") -> Candidate {
  Candidate { effective_on: on(effective_on), transition, last_on: last_on.map(last => on(last)) }
}

// The case was opened on 10 January and got a notice on 1 February. Under the first version, the
// last day to answer is 1 June.
fn ruling_with(later: [Candidate], met_on: Str? = none) -> Ruling {
  var versions: List<Candidate> = [version("2020-01-01", :new_events, "2027-06-01")]
  versions.extend(later)
  met = met_on.map(date => on(date))
  choose(versions, Facts { opened_on: on("2027-01-10"), event_on: on("2027-02-01"), met_on: met })
}

fn verdict_on(second: Candidate, met_on: Str? = none) -> Verdict {
  ruling_with([second], met_on).verdicts[1]
}

test "each of the terms begins on the effective date itself" {
  expect verdict_on(version("2027-01-10", :new_cases)) == :case_is_new
  expect verdict_on(version("2027-01-11", :new_cases)) == :case_was_underway
  expect verdict_on(version("2027-02-01", :new_events)) == :event_is_new
  expect verdict_on(version("2027-02-02", :new_events)) == :event_was_earlier
  expect verdict_on(version("2027-06-01", :pending)) == :still_pending(on("2027-06-01"))
  expect verdict_on(version("2027-06-02", :pending)) == :already_expired(on("2027-06-01"))
}

test "a deadline that's met on the effective date was still pending" {
  change = version("2027-03-01", :pending)
  expect verdict_on(change, "2027-02-28") == :already_met(on("2027-02-28"))
  expect verdict_on(change, "2027-03-01").reaches()
}

test "one version can keep a deadline pending for the next" {
  third = version("2027-08-01", :pending)
  expect ruling_with([version("2027-03-01", :pending), third]).governing == 2
  expect ruling_with([version("2027-03-01", :new_events), third]).governing == 0
}

test "of two versions with one effective date, the later governs if both reach" {
  second = version("2027-03-01", :pending)
  expect ruling_with([second, version("2027-03-01", :pending)]).governing == 2
  expect ruling_with([second, version("2027-03-01", :new_cases)]).governing == 1
}

test "after a repeal, a version is judged by its own date" {
  repeal = version("2027-03-01", :pending, none)
  expect ruling_with([repeal]).governing == 1
  expect ruling_with([repeal, repeal]).verdicts[2] == :nothing_to_repeal
  expect ruling_with([repeal, version("2027-08-01", :pending)]).governing == 2
  expect ruling_with([repeal, version("2027-08-01", :pending)]).verdicts[2] == :newly_pending
  expect ruling_with([repeal, version("2027-04-01", :pending, "2027-03-31")]).governing == 1
}

test "with no versions, none governs" (facts: Facts) { expect choose([], facts).governing is none }
