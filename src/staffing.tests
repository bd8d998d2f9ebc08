// Plays generated stories of leads who invite, promote, demote and disable people, and compares who
// is listed and whose link works with a plain model.
import server/scenarios { kill, start }
import ./helpers { accept, id_of, send_invitation, signed_in }
import ./main { play }
import ./people
import ./roles { Role }

table Name {
  lead
  kim
  lee
  mo
  pat
}

type Change = invite(Role) | set_role(Role) | disable | enable | cancel

// `by` picks one of the leads who can sign in at the time.
type Move = change(by: u8, Name, Change) | accept(Name) | restart
type Story = List<Move> where it.size <= 20

// `invited_by` is none once they've accepted, and `code` is that of their link while it should
// work.
data Account { role: Role, is_disabled: Bool = false, invited_by: Name? = none, code: Text? = none }

fn Account.is_acting_lead(self) -> Bool {
  @role is :lead and not @is_disabled and @invited_by is none
}

data Office { accounts: Map<Name, Account>, mailed: List<(Name, Text)> = [] }

fn Office.leads(self) -> List<Name> {
  Name.all.filter(name => @accounts.get(name)?.is_acting_lead() == true)
}

fn Office.invite(edit self, by: Name, name: Name, role: Role) {
  if @accounts.get(name) is some(known) and (known.invited_by is none or known.is_disabled) {
    expect send_invitation(signed_in(by.name), name.name, role) fails _
    return
  }

  code = send_invitation(signed_in(by.name), name.name, role)
  @mailed.push((name, code))
  @accounts[name] = Account { role, invited_by: by, code }
}

fn Office.change(edit self, by: Name, name: Name, change: Change) {
  if change is :invite(role) { return @invite(by, name, role) }
  var account = @accounts.get(name) else return
  lead = signed_in(by.name)
  id = id_of(lead, name.name)
  match change {
    :invite(_) => {}
    :set_role(role) => {
      lead.send(Server.people.set_role(id, role))
      account.role = role
    }
    :disable | :enable => {
      account.is_disabled = change is :disable
      lead.send(Server.people.set_disabled(id, account.is_disabled))
      if account.is_disabled { account.code = none }
    }
    :cancel => {
      if account.invited_by is none { return }
      lead.send(Server.people.withdraw(id))
      _ = @accounts.swap_remove(name)
      return
    }
  }

  @accounts[name] = account
}

// Tries every link that they were ever sent.
fn Office.try_links(edit self, name: Name) {
  for (_, code) in @mailed.filter(((to, _)) => to == name) {
    if edit @accounts.get(name) is some(account) and account.code == code {
      accept(code)
      account.invited_by = none
      account.code = none
    } else {
      expect accept(code) fails e and e.code == "bad-link"
    }
  }

  @mailed.retain(((to, _)) => to != name)
}

// However its sender stopped being a lead, an invitation doesn't outlast that.
fn Office.drop_orphaned_invitations(edit self) {
  leads = @leads()
  @accounts.retain((_, account) => account.invited_by.map(sender => leads.has(sender)) else true)
}

fn Office.expect_same_people(self) {
  listed = signed_in(@leads()[0].name).send(Server.people.list())
  for name in Name.all {
    shown = listed.first_where(person => person.email == "{name.name}@example.com")
    expect shown.map(it => (it.role, it.is_disabled, it.is_invited))
      == @accounts.get(name).map(it => (it.role, it.is_disabled, it.invited_by is not none))
  }
}

// Each story opens with two leads, who each have an invitation out.
const opening: List<Move> = [
  :change(0, :kim, :invite(:lead)),
  :accept(:kim),
  :change(1, :lee, :invite(:lead)),
  :change(0, :mo, :invite(:lead)),
]

fn tell(story: [Move]) {
  var office = Office { accounts: Map() }
  office.accounts[Name.lead] = Account { role: :lead }
  for move in opening + story {
    match move {
      :change(pick, name, change) => {
        others = office.leads().filter(lead => lead != name)
        if others.is_empty() { continue }
        office.change(others[Int(pick) % others.size], name, change)
      }
      :accept(name) => office.try_links(name)
      :restart => {
        kill()
        start([])
      }
    }

    office.drop_orphaned_invitations()
    office.expect_same_people()
  }

  for name in Name.all { office.try_links(name) }
}

test "an invitation lasts just as long as whoever sent it last is a lead" (story: Story)
    with scenarios {
  set_time_limit(5m)
  play(() => tell(story))
}
