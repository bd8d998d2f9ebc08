// The lead's list of accounts. For anyone else the query is refused, and they get the error page.
import avatar { Avatar }
import icons { Icon }
import widgets/menus { Menu, MenuItem }
import widgets/toasts
import ../../src/people { Person }
import ../../src/roles { Role }
import ./layout { Field }
import ./shell { Shell }

view PeopleScreen() at "/people" in Shell {
  live everyone = await Server.people.list()

  <title>"People"</title>
  <header>
    <hgroup><h1>"People"</h1><p>"Nobody gets in without an invitation."</p></hgroup>
  </header>
  <div class="columns record">
    <ul class="list wide people">
      for person in @everyone { <PersonRow person={person}/> }
    </ul>
    <InvitationForm/>
  </div>
}

view InvitationForm() {
  <form
    class="card"
    on.submit={
      await Server.people.invite(form)
      form.reset()
      toasts.show("Their invitation is on its way.", kind: :success)
    }
  >
    <h2>"Invite someone"</h2>
    <Field label="Their name" name="name" required autocomplete="off"/>
    <Field label="Their email" name="email" type="email" required autocomplete="off"/>
    <label>
      "Their role"
      <select name="role">
        for role in Role.all key role { <option value={role}>{role.name}</option> }
      </select>
    </label>
    <small class="muted">
      "Support sees only what shoppers can't do. Engineers work on the board. A lead also makes measures permanent, and can demote or disable you."
    </small>
    <button class="primary">"Invite"</button>
  </form>
}

view PersonRow(person: Person) {
  <li tabindex="-1">
    <Avatar name={person.name}/>
    <div>{person.name}<small>{person.email}</small></div>
    if person.is_invited { <span class="badge warning">"invited"</span> }
    if person.is_disabled { <span class="badge danger">"disabled"</span> }
    <span class="badge" class.primary={person.role is :lead}>{person.role.name}</span>
    <Menu class="ghost icon" aria-label="Change {person.email}" disabled={not person.may_change}>
      view label() { <Icon name={icons.ellipsis}/> }
      for role in Role.all if role != person.role key role {
        <MenuItem on.click={await Server.people.set_role(person.id, role)}>
          "Make {role.name}"
        </MenuItem>
      }
      <MenuItem on.click={await Server.people.set_disabled(person.id, not person.is_disabled)}>
        if person.is_disabled { "Enable" } else { "Disable" }
      </MenuItem>
      if person.is_invited {
        <MenuItem on.click={await Server.people.withdraw(person.id)}>
          "Cancel the invitation"
        </MenuItem>
      }
    </Menu>
  </li>
}
