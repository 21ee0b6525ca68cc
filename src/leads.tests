// Each service has a name, its failures and its occurrences. One named "rare" is in a single tree.
fn leads_of(total: Tally, services: [(Str, Int, Int)], listed: Size = 0) -> Leads {
  callers =
    services.map(((name, failures, count)) => Caller { name, tally: Tally { count, failures } })
  Leads(total, callers, 2, listed, name => if name == "rare" { 1 } else { 2 })
}

test "an excess of exactly 1 is enough, and one that's only printed as 1.0 isn't" {
  expect leads_of(Tally { count: 1000, failures: 100 }, [("a", 2, 10)]).best == 0
  expect leads_of(Tally { count: 1000, failures: 101 }, [("a", 2, 10)]).best is none
}

test "a rate has to be twice the rest's, by more digits than a float has" {
  unit = each(10, 1 << 53)
  services = [("a", 2 * unit, 4 * unit)]
  expect leads_of(Tally { count: 8 * unit, failures: 3 * unit }, services).best == 0
  expect leads_of(Tally { count: 8 * unit, failures: 3 * unit + 1 }, services).best is none
}

test "a service that's above every occurrence is no lead, nor is any if none failed" {
  expect leads_of(Tally { count: 50, failures: 50 }, [("a", 50, 50)]).best is none
  expect leads_of(Tally { count: 50 }, [("a", 0, 10)]).best is none
  expect leads_of(Tally {}, []).best is none
}

test "ties go by name, and trees are only counted for services that are listed or could lead" {
  services = [("b", 9, 10), ("rare", 20, 20), ("busy", 95, 910), ("a", 9, 10)]
  total = Tally { count: 1000, failures: 100 }
  leads = leads_of(total, services)
  expect leads.services.map(service => service.name[..]) == ["rare", "a", "b", "busy"]
  expect leads.services.map(service => service.samples) == [1, 2, none, none]
  expect leads.best == 1
  expect leads_of(total, services, 3).services.map(service => service.samples) == [1, 2, 2, none]
}
