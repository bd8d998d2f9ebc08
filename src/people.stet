// What a lead does to other people's accounts, including another lead's. Nobody can change their
// own, so a lead is always left.
//
// Nothing here sets a password or an address, since whoever can do that can sign in as anyone, and
// read what's private to them. People choose their own passwords, by a link that's mailed to them.
import server/backend { After, Staff, Tx }
import server/members
import server/password_reset
import ./account
import ./account { UserName }
import ./account_mail
import ./roles
import ./roles { Role }
import ./state { database, State }

// The first lead has nobody to invite them, so they come from the server's settings. If no lead can
// sign in, a new ADMIN_EMAIL adds another, who can then disable the old ones.
pub fn add_first_lead() {
  members.add_admin_from_env_with(
    "ADMIN_EMAIL",
    "ADMIN_PASSWORD",
    database,
    Role.lead.rank(),
    (draft, lead) => {
      account.set_name(edit draft.state, lead.id, free_lead_name(draft.state, lead.id))
    },
  )
}

// Gives "Lead", or if that's taken "Lead 2", and so on.
fn free_lead_name(db: State, user_id: Str) -> UserName {
  var name: UserName = "Lead", number = 1
  while account.is_someone_elses(db, user_id, name) {
    number += 1
    name = "Lead {number}"
  }

  name
}

pub data Person {
  key id: Text,
  name: Text,
  email: Text,
  role: Role,
  is_invited: Bool,
  is_disabled: Bool,
  may_change: Bool,
}

export query list(staff: Staff) -> List<Person> {
  database.members().list().items.map(member => Person {
    id: member.id,
    name: account.name_of(database.state(), member.id),
    email: member.name,
    role: roles.with_rank(member.role),
    is_invited: member.invited,
    is_disabled: member.disabled,
    may_change: member.id != staff.id,
  })
}

// Adds a member, and mails them a link. Until they've used it, inviting them again sends a new one.
// Checking the mail settings needs a port, which a transaction can't use. So this returns `After`,
// and Invitation's `save` is the transaction.
export mutation invite(_: Staff, name: UserName, email: Text, role: Role) -> After<Invitation, ()> {
  account_mail.check_can_send()
  After(Invitation { name, email, role })
}

data Invitation { name: UserName, email: Text, role: Role }

Invitation is backend.Change {
  fn save(self, staff: Staff, edit db: State, edit tx: Tx) {
    member = password_reset.invite(edit tx, @email, members.as_staff(staff), database)
    members.set_role(edit tx, member.id, @role.rank(), members.as_staff(staff), database)
    account.set_name(edit db, member.id, @name)
    db.invited_by.put(member.id, tx.user_id)
  }
}

// Removes someone who hasn't accepted, which ends their link and frees their address.
export mutation withdraw(staff: Staff, edit db: State, edit tx: Tx, id: Text) {
  cancel_invitation(staff, edit db, edit tx, id)
}

fn cancel_invitation(staff: Staff, edit db: State, edit tx: Tx, id: Str) {
  members.withdraw_invitation(edit tx, id, members.as_staff(staff), database)
  db.names.remove(id)
  db.invited_by.remove(id)
}

// Otherwise a lead could invite an address of their own, and come back by it after they've left.
fn cancel_invitations_from(staff: Staff, edit db: State, edit tx: Tx, lead_id: Str) {
  for (id, sender) in db.invited_by.all().to_list() {
    invariant every key: Text {
      db.names.row(key) is none or db.names.row(key) == (old db).names.row(key)
    }

    if sender == lead_id and tx.members.get(id)?.invited == true {
      cancel_invitation(staff, edit db, edit tx, id)
    }
  }
}

export mutation set_role(staff: Staff, edit db: State, edit tx: Tx, id: Text, role: Role) {
  members.set_role(edit tx, id, role.rank(), members.as_staff(staff), database)
  if role is not :lead { cancel_invitations_from(staff, edit db, edit tx, id) }
}

// For someone who has left. They're signed out and can't sign in, and their rows stay.
export mutation set_disabled(
  staff: Staff,
  edit db: State,
  edit tx: Tx,
  id: Text,
  is_disabled: Bool,
) {
  if is_disabled {
    members.disable(edit tx, id, members.as_staff(staff), database)
    cancel_invitations_from(staff, edit db, edit tx, id)
  } else {
    members.enable(edit tx, id, members.as_staff(staff), database)
  }
}
