// The people in the scenes about owners and mail.
import server/scenarios { TestClient }
import ./helpers { id_of, invited }
import ./people
import ./roles { Role }

// Ann and Bo are engineers, Marta and Kim are the only active leads, and Sam is in support.
pub data Cast {
  ann: TestClient,
  bo: TestClient,
  marta: TestClient,
  kim: TestClient,
  sam: TestClient,
}

pub fn cast() -> Cast {
  team = Cast {
    ann: invited("Ann", :engineer).0,
    bo: invited("Bo", :engineer).0,
    marta: invited("Marta", :lead).0,
    kim: invited("Kim", :lead).0,
    sam: invited("Sam", :support).0,
  }

  team.set_disabled("lead", true)
  team
}

pub fn Cast.id(self, name: Str) -> Text { id_of(@marta, name) }

pub fn Cast.set_role(self, name: Str, role: Role) {
  @marta.send(Server.people.set_role(@id(name), role))
}

pub fn Cast.set_disabled(self, name: Str, is_disabled: Bool) {
  @marta.send(Server.people.set_disabled(@id(name), is_disabled))
}

// The two ways for an engineer to stop being active.
pub type Absence = moved_to_support | disabled

pub fn Cast.set_absent(self, name: Str, how: Absence, is_absent: Bool) {
  match how {
    :moved_to_support => @set_role(name, if is_absent { :support } else { :engineer })
    :disabled => @set_disabled(name, is_absent)
  }
}
