const stay = Span { from: 100, until: 500 }

test "planned company counts in full, but only while it overlaps the stay" {
  vacancy = Vacancy { has_room: true, company: Span { from: 0, until: 160 } }
  expect vacancy.likely_company(stay) == 60
  expect vacancy.likely_company(Span { from: 200, until: 300 }) == 0
}

test "the rest of a stay counts for a quarter, from when someone could come" {
  expect Vacancy { has_room: true, visitors_from: 0 }.likely_company(stay) == 100
  expect Vacancy { has_room: true, visitors_from: 300 }.likely_company(stay) == 50
  expect Vacancy { has_room: true, visitors_from: 900 }.likely_company(stay) == 0

  both = Vacancy { has_room: true, company: Span { from: 0, until: 300 }, visitors_from: 0 }
  expect both.likely_company(stay) == 200 + 50
}

test "company that's planned takes nothing off the hope of more afterwards" {
  vacancy = Vacancy { has_room: true, company: Span { from: 0, until: 300 }, visitors_from: 300 }
  expect vacancy.likely_company(stay) == 200 + 50
}
