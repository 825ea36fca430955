// How one self-test's verdicts mature into a fault code, and how that code heals.
import ./reading { Reading }

pub type TripCount = Int where it >= 1

// How many qualifying trips in a row it takes.
pub data Policy { confirm_trips: TripCount, heal_trips: TripCount }

pub type Verdict = passed | failed

// A pending code is only a suspicion. A healed one is kept until the codes are cleared.
pub type Status = pending | confirmed | healed

pub data Code {
  first_seen: Reading,
  status: Status = :pending,
  trips: Int = 0,  // Toward being confirmed if it's pending, or healed if it's confirmed.
  was_ever_confirmed: Bool = false,
}

// What the computer remembers of one self-test, since the codes were last cleared.
pub type Record {
  pub readonly policy: Policy,
  pub readonly code: Code? = none,
  pub readonly this_trip: Verdict? = none,
  // The verdict of each qualifying trip that has ended.
  pub readonly verdicts: ProofOnly<List<Verdict>> = proof_only([]),
}
  claim if @this_trip == :failed { @code is some(code) and code.status is not :healed }

  // The count in a code is always the true length of the current run of trips.
  claim match @code {
    none => streak(@verdicts, :failed) == 0
    some(code) => match code.status {
      :pending => code.trips == streak(@verdicts, :failed) and code.trips < @policy.confirm_trips
      :confirmed => code.trips == streak(@verdicts, :passed) and code.trips < @policy.heal_trips
      :healed => code.trips == 0 and streak(@verdicts, :failed) == 0
    }
  }

  // Only a fault that once failed enough trips in a row is ever confirmed or healed, and the code
  // of one that did is never lost.
  claim if @code is some(code) and code.status is not :pending { code.was_ever_confirmed }
  claim (@code?.was_ever_confirmed == true) == once_failed(@verdicts, @policy.confirm_trips)

// How many of the latest trips in a row had this verdict.
pub spec fn streak(verdicts: [Verdict], verdict: Verdict) -> Int {
  claim result >= 0

  if verdicts.last() != verdict { return 0 }
  1 + streak(verdicts[..verdicts.size - 1], verdict)
}

// Whether this many trips in a row have failed, at any point.
pub spec fn once_failed(verdicts: [Verdict], trips: Int) -> Bool {
  if verdicts.size == 0 { return false }
  streak(verdicts, :failed) >= trips or once_failed(verdicts[..verdicts.size - 1], trips)
}

pub fn Record.new(policy: Policy) -> Record { Record { policy } }

pub fn Record.is_confirmed(self) -> Bool { @code?.status == :confirmed }

// Whether there's a fault, or the suspicion of one.
pub fn Record.is_open(self) -> Bool {
  claim result == (@code?.status == :pending or @code?.status == :confirmed)

  @code is some(code) and code.status is not :healed
}

// A test runs again and again, and one failure makes the whole trip a failure.
pub fn Record.note(edit self, verdict: Verdict, now: Reading) {
  claim has_noted(old self, self, verdict, now)

  if verdict is :failed and not @is_open() {
    @code = match @code {
      some(healed) => Code { ..healed, status: :pending, trips: 0 }
      none => Code { first_seen: now }
    }
  }

  if @this_trip != :failed { @this_trip = verdict }
}

pub spec fn has_noted(before: Record, after: Record, verdict: Verdict, now: Reading) -> Bool {
  is_same_trip(before, after)
    and takes_snapshot(before, after, now)
    and after.this_trip == if before.this_trip == :failed { :failed } else { verdict }
}

// During a trip nothing is confirmed or healed, and no verdict is forgotten. All that can happen to
// a code is that a failure makes it pending, and an old code keeps the snapshot that it has.
pub spec fn is_same_trip(before: Record, after: Record) -> Bool {
  if after.verdicts != before.verdicts or after.policy != before.policy { return false }
  if before.this_trip is not none and after.this_trip is none { return false }
  if before.this_trip == :failed and after.this_trip != :failed { return false }
  if before.is_open() or after.this_trip != :failed { return after.code == before.code }
  if before.code is some(code) and after.code?.first_seen != code.first_seen { return false }
  after.code?.status == :pending
}

// A new code's snapshot is of this moment.
pub spec fn takes_snapshot(before: Record, after: Record, now: Reading) -> Bool {
  before.code is not none
    or after.code?.first_seen == if after.this_trip == :failed { now } else { none }
}

// A trip qualifies if the test reached a verdict on it, and that verdict can be trusted.
pub fn Record.end_trip(edit self, is_trusted: Bool) {
  claim follows_trip_rule(old self, self, is_trusted)

  verdict = @this_trip.take() else return
  if not is_trusted { return }
  @verdicts = proof_only(@verdicts + [verdict])
  if @code is some(code) { @code = after_trip(code, verdict, @policy) }
}

// A trip that qualifies is counted once, and any other changes nothing. A code that's kept keeps
// its snapshot.
pub spec fn follows_trip_rule(before: Record, after: Record, is_trusted: Bool) -> Bool {
  if after.this_trip is not none or after.policy != before.policy { return false }
  if after.code is some(code) and before.code?.first_seen != code.first_seen { return false }
  if not is_trusted or before.this_trip is none {
    return after.verdicts == before.verdicts and after.code == before.code
  }

  (before.this_trip is some(verdict) and after.verdicts == before.verdicts + [verdict])
    and after.code?.status == status_due(before.is_confirmed(), after.verdicts, after.policy)
}

// A fault is confirmed exactly when enough qualifying trips in a row have failed, and healed
// exactly when enough have passed. Only a passing trip drops a code, and only one that was never
// confirmed.
pub spec fn status_due(was_confirmed: Bool, verdicts: [Verdict], policy: Policy) -> Status? {
  if was_confirmed {
    return if streak(verdicts, :passed) >= policy.heal_trips { :healed } else { :confirmed }
  }

  if streak(verdicts, :failed) >= policy.confirm_trips { return :confirmed }
  if verdicts.last() == :failed { return :pending }
  if once_failed(verdicts, policy.confirm_trips) { :healed } else { none }
}

fn after_trip(code: Code, verdict: Verdict, policy: Policy) -> Code? {
  proved require code.trips < max(policy.confirm_trips, policy.heal_trips)

  trips = code.trips + 1
  match (code.status, verdict) {
    (:pending, :failed) if trips < policy.confirm_trips => Code { ..code, trips }
    (:pending, :failed) => Code { ..code, status: :confirmed, trips: 0, was_ever_confirmed: true }
    (:pending, :passed) if code.was_ever_confirmed => Code { ..code, status: :healed, trips: 0 }
    (:pending, :passed) => none
    (:confirmed, :passed) if trips < policy.heal_trips => Code { ..code, trips }
    (:confirmed, :passed) => Code { ..code, status: :healed, trips: 0 }
    (:confirmed, :failed) => Code { ..code, trips: 0 }
    (:healed, _) => code
  }
}
