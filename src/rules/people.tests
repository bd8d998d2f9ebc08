import ../disguises { Disguises, disguised }

test "only the lead sets someone else's name" {
  expect broken_rule(:support, db => db.names.put("ann", "Ann")) == ""
  expect broken_rule(:lead, db => db.names.put("bo", "Bo")) == ""
  expect broken_rule(:engineer, db => db.names.put("bo", "Bo"))
    == "only the lead sets someone else's name"
}

test "nobody is given a name that reads like someone else's" (disguises: Disguises) {
  expect broken_rule(:lead, db => db.names.put("ann", disguised("Cy Lee", disguises)))
    == "nobody is given a name that reads like someone else's"
  for (id, original) in [("ann", "Cy Leeds"), ("cy", "Cy Lee")] {
    name = disguised(original, disguises)
    is_plain = not ["\t", "\n", "\u{200e}"].any(it => name.contains(it))
    expect broken_rule(:lead, db => db.names.put(id, name))
      == if is_plain { "" } else { plain_rule }
  }
}

const plain_rule =
  "nobody is given a name that shows nothing, or has a control or direction character"

test "nobody is given a name that could show as other than its letters" {
  name = each("\u{202e}eeL yC", "B\no", "\u{2800}", "\u{ad}")
  expect broken_rule(:lead, db => db.names.put("ann", name)) == plain_rule
}

test "an invitation is sent in one's own name" {
  expect broken_rule(:lead, db => db.invited_by.put("lee", "ann")) == ""
  expect broken_rule(:lead, db => db.invited_by.put("lee", "bo"))
    == "an invitation is sent in one's own name"
}

test "an unused invitation's sender is still a lead" {
  var db = State {}, tx = saved_state.fake_tx("ann", now, Role.lead.rank())
  kim = members.add_account(edit tx, "kim@example.com", members.no_password(), database).id
  lee = members.add_account(edit tx, "lee@example.com", members.no_password(), database).id
  db.invited_by.put(lee, kim)

  (role, is_disabled) = (each(Role.all), each(false, true))
  members.set_role(edit tx, kim, role.rank(), members.allowed_by_app(), database)
  if is_disabled {
    members.disable(edit tx, kim, members.allowed_by_app(), database)
  }

  saved_state.run_rules(db, db, edit tx)
  expect tx.broken_rule.map(rule => "{rule.text()}")
    == if role is :lead and not is_disabled {
      none
    } else {
      some(Text("an unused invitation's sender is still a lead"))
    }
}
