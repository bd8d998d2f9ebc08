test "the next Monday mail is never over a week away" {
  expect broken_rule(:lead, db => db.mondays.put("next", now + 168h)) == ""
  expect broken_rule(:lead, db => db.mondays.put("next", each(now, now + 168h + 1ms)))
    == "the next Monday mail is never over a week away"
  expect broken_rule(:lead, db => db.mondays.remove("next"))
    == "the next Monday mail is never over a week away"
}
