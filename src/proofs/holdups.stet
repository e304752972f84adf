// Why holdups give away no more of a private household's finances than whether they're ready.
part of holdups

// The plans differ only in the private households' finances, which are ready on the same days.
pub spec fn look_alike(one: Plan, other: Plan, private: [Name]) -> Bool {
  one.sales == other.sales
    and one.households.keys() == other.households.keys()
    and every name, household in one.households {
      other.households.get(name) is some(twin)
        and if private.has(name) {
          household.dates == twin.dates and every day: time.Date {
            can_pay(one.position(name), day) == can_pay(other.position(name), day)
          }
        } else {
          household == twin
        }
    }
}

proof fn same_cause(one: Plan, other: Plan, private: List<Name>, day: time.Date, name: Name) {
  require look_alike(one, other, private), one.households.has(name)
  claim caused_by(one.position(name), day, private.has(name))
    == caused_by(other.position(name), day, private.has(name))
}

proof fn same_household_holdups(one: Plan, other: Plan, private: List<Name>, day: time.Date) {
  require look_alike(one, other, private)
  claim household_holdups(one, day, private) == household_holdups(other, day, private)

  prove every name in one.households.keys() {
    caused_by(one.position(name), day, private.has(name))
      == caused_by(other.position(name), day, private.has(name))
  } by {
    same_cause(one, other, private, day, name)
  }
}

proof fn same_chain_holdups(
  one: Plan,
  other: Plan,
  private: List<Name>,
  day: time.Date,
  clock: LocalTime,
) {
  require look_alike(one, other, private)
  claim chain_holdups(one, day, clock) == chain_holdups(other, day, clock)

  prove one.tops() == other.tops()
}

pub proof fn same_holdups(
  one: Plan,
  other: Plan,
  private: List<Name>,
  day: time.Date,
  clock: LocalTime,
) {
  require look_alike(one, other, private)
  claim find(one, day, clock, private) == find(other, day, clock, private)

  same_chain_holdups(one, other, private, day, clock)
  same_household_holdups(one, other, private, day)
}

pub proof fn same_search(
  one: Plan,
  other: Plan,
  private: List<Name>,
  first: time.Date,
  clock: LocalTime,
) {
  require look_alike(one, other, private)
  claim search(one, first, clock, private) == search(other, first, clock, private)

  prove every day: time.Date {
    find(one, day, clock, private) == find(other, day, clock, private)
  } by {
    same_holdups(one, other, private, day, clock)
  }
}
