import ./car { Car }
import ./car_helpers { one_trip_policy }

fn at(ticks: Size) -> Reading { Reading { ..Car(one_trip_policy).reading(), ticks } }

// Takes a trip for each letter: f fails, p passes, F fails on a suspect sensor's word, and -
// doesn't run the test. A reading's time is its trip's position.
fn after_trips(trips: Str, confirm_trips: TripCount = 2, heal_trips: TripCount = 3) -> Record {
  var record = Record(Policy { confirm_trips, heal_trips })
  for position, trip in trips.bytes {
    if trip != '-' {
      record.note(if trip == 'p' { :passed } else { :failed }, at(position))
    }

    record.end_trip(trip != 'F')
  }

  record
}

fn status_after(trips: Str) -> Status? { after_trips(trips).code?.status }

test "two failing trips in a row confirm a fault" {
  expect status_after("f") == :pending
  expect status_after("ff") == :confirmed
  expect status_after("fp") is none
  expect status_after("fpf") == :pending
}

test "three passing trips in a row heal it" {
  expect status_after("ffpp") == :confirmed
  expect status_after("ffppp") == :healed
  expect status_after("ffppfpp") == :confirmed
}

test "a trip that doesn't qualify neither counts nor breaks the run" {
  expect status_after("f--") == :pending and status_after("fFF") == :pending
  expect status_after("f-Ff") == :confirmed
  expect status_after("ffpp--") == :confirmed
  expect status_after("ffp-pFp") == :healed
}

test "a healed fault that comes back is a suspicion again, and stays in the history" {
  expect status_after("ffpppf") == :pending
  expect status_after("ffpppff") == :confirmed
  expect status_after("ffpppfp") == :healed
}

test "the snapshot is from the first failure, unless that suspicion was dropped" {
  expect after_trips("pffpppff").code?.first_seen.ticks == 1
  expect after_trips("fpff").code?.first_seen.ticks == 2
}

test "many failures on one trip count once, and a later pass doesn't undo them" {
  var record = after_trips("")
  for ticks in 0..5 { record.note(:failed, at(ticks)) }
  record.note(:passed, at(5))
  record.end_trip(true)
  expect record.code == Code { first_seen: at(0), trips: 1 }
}

type SmallCount = Int where 1 <= it <= 4
type Trip = failing | passing | untrusted | skipped

test "any run of trips agrees with a search of its letters" (
  trips: List<Trip>,
  confirm: SmallCount,
  heal: SmallCount,
) {
  var letters = "", qualifying = "", is_confirmed = false, is_suspected = false
  var first_seen: Int? = none
  for position, trip in trips {
    letter = ["f", "p", "F", "-"][Int(trip)]
    letters.add(letter)
    if letter is "f" | "p" { qualifying.add(letter) }
    if qualifying.ends_with("f".repeat(confirm)) { is_confirmed = true }
    if qualifying.ends_with("p".repeat(heal)) { is_confirmed = false }
    if letter != "-" { is_suspected = letter != "p" }
    status = model_status(is_confirmed, is_suspected, qualifying.contains("f".repeat(confirm)))
    first_seen = if status is none { none } else { first_seen else position }

    record = after_trips(letters, confirm, heal)
    expect record.is_confirmed() == is_confirmed
    expect record.code?.status == status and record.code?.first_seen.ticks == first_seen
  }
}

table model_status(is_confirmed: Bool, is_suspected: Bool, was_confirmed: Bool) -> Status? {
  true  | _     | _     => :confirmed
  false | true  | _     => :pending
  false | false | true  => :healed
  false | false | false => none
}
