import sim
import tasks
import ./samples { Sketch, company, person_count }

// Each person's stake, and then each company's gap.
fn shown(tables: [CapTable], people: Size) -> Text {
  found = find(tables, people)
  owners = List.filled_by(people, at => "{found.of_person(at)}").join(" ")
  gaps = List.filled_by(tables.size, at => "{found.gap_at(at)}").join(" ")
  "{owners}; {gaps}"
}

test "a person's chains are added up, and what's unrecorded is a gap where it's missing" {
  tables = [
    company(100, [(:person(0), 10), (:company(1), 60), (:person(1), 25)]),
    company(3, [(:person(0), 1), (:person(1), 1)]),
  ]
  expect shown(tables, 2) == "3/10 9/20; 1/20 1/5"
}

test "a cross-holding is followed round without end" {
  tables = [
    company(2, [(:person(0), 1), (:company(1), 1)]),
    company(2, [(:person(1), 1), (:company(0), 1)]),
  ]
  expect shown(tables, 2) == "2/3 1/3; 0/1 0/1"
}

test "what goes into a closed loop is a gap where it enters" {
  tables = [
    company(4, [(:person(0), 1), (:company(1), 3)]),
    company(1, [(:company(2), 1)]),
    company(1, [(:company(1), 1)]),
  ]
  expect shown(tables, 1) == "1/4; 0/1 3/4 0/1"
}

test "a customer with no capital, or that holds all of its own, is wholly unexplained" {
  expect shown([company(0, [])], 0) == "; 1/1"
  expect shown([company(9, [(:company(0), 9)])], 0) == "; 1/1"
}

// The brief's rule in floats: pass the customer up a layer at a time, until little is still moving.
fn layer_by_layer(tables: [CapTable]) -> List<F64> {
  var people = List.filled(person_count, 0.0), moving = List.filled(tables.size, 0.0)
  moving[0] = 1.0
  for _ in 0..20_000 {
    var next = List.filled(tables.size, 0.0)
    for at, table in tables {
      for holder, units in table.held {
        part = moving[at] * F64(Int(units)) / F64(Int(table.total))
        match holder {
          :person(person) => people[person] += part
          :company(parent) => next[parent] += part
        }
      }
    }

    moving = next
    if moving.sum() < 1e-12 { break }
  }

  people
}

test "stakes agree with multiplying layer by layer, and total one" (sketch: Sketch) {
  tables = sketch.tables()
  found = find(tables, person_count)
  var total = found.unexplained()
  for person, expected in layer_by_layer(tables) {
    stake = found.of_person(person)
    nearest = stake.numerator.to_integer().divide_to_float(stake.denominator.to_integer())
    expect nearest is some(value) and (value - expected).abs() < 1e-9
    total = total.add(stake)
  }

  expect total == fraction.one()
}

test "wrong worths are never reported" {
  sim.allow_panics(2)
  tables = [company(2, [(:person(0), 1)])]
  (whole, too_little) = (Nat.from_u64(4), Nat.from_u64(1))
  expect tasks.isolated(
    () => apportion(tables, 1, whole, [too_little], [false])
  ) fails tasks.StopReport { .. }
  expect tasks.isolated(
    () => apportion(tables, 1, whole, [Nat.zero()], [true])
  ) fails tasks.StopReport { .. }
}

test "a company isn't written off while one that holds it leads to a person" {
  sim.allow_panics(1)
  tables = [company(1, [(:company(1), 1)]), company(1, [(:person(0), 1)])]
  expect tasks.isolated(
    () => apportion(tables, 1, Nat.from_u64(1), [Nat.zero(), Nat.zero()], [true, false])
  ) fails tasks.StopReport { .. }
}
