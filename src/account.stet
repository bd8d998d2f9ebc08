// Signing in, and a user's own account.
import calls { Edit }
import error
import server/backend { Password, Session, User }
import ./reading
import ./roles { Role }
import ./rows
import ./state { database, State }

pub type UserName = rows.UserName

pub fn name_of(db: State, user_id: Str) -> Text { db.names.get(user_id) else "" }

pub data Me { name: UserName, role: Role }

export query me(user: User, db: State) -> Me {
  Me {
    name: db.names.get(user.id) else panic("each account has a name"),
    role: roles.with_rank(user.role),
  }
}

// The first lead starts out called "Lead", which says little in a history.
export mutation rename(user: User, edit db: State, change: Edit<UserName>) -> UserName {
  name = change.over(db.names.get(user.id) else fail calls.not_found())
  set_name(edit db, user.id, name)
  name
}

// Histories go by name, so taking a colleague's would pass one's own changes off as theirs.
pub fn set_name(edit db: State, user_id: Str, name: UserName) {
  check_plain(name)
  if is_someone_elses(db, user_id, name) {
    fail error.bad_request("Someone else goes by that name.")
  }

  db.names.put(user_id, name)
}

// This isn't part of UserName, since the names that were saved earlier still have to be read.
fn check_plain(name: Str) {
  claim succeeds == (reading.flaw_in(name) is none)

  flaw = reading.flaw_in(name) else return
  fail error.bad_request(match flaw {
    :blank => "Enter a name of up to 100 characters."
    :control => "A name can't have a control character, such as a line break or a tab."
    :direction => "A name can't have a character that sets the direction of text."
  })
}

pub fn is_someone_elses(db: State, user_id: Str, name: Str) -> Bool {
  db.names.all()
    .to_list()
    .any(((id, other)) => id != user_id and reading.key(other) == reading.key(name))
}

// The only way in is a lead's invitation (people.stet), since the board says where a store's
// checkout is weak. No screen calls this. It's here to tell a direct caller so.
export mutation join(
  edit _: Session,
  name: UserName,
  email: Text,
  password: Password,
  code: Text?,
) by anyone {
  safe to repeat

  // These keep their names, since a call with a field that isn't known gets another refusal.
  _ = (name, email, password, code)
  fail calls.forbidden("You need an invitation to join.")
}

export mutation sign_in(edit session: Session, email: Text, password: Password) by anyone {
  safe to repeat

  backend.sign_in(edit session, email, password, database)
}

export mutation change_password(
  edit session: Session,
  user: User,
  old_password: Password,
  new_password: Password,
) {
  backend.change_password(edit session, user, old_password, new_password, database, (_, _) => {})
}
