// Each account has one role, which is saved as its rank (`user.role`). A higher role can do all
// that a lower one can. An export that takes `Staff` in place of `User` refuses anyone but a lead.

pub type Role = support | engineer | lead

// The gaps are for roles that are added later, since a saved rank can't change its meaning.
pub table Role.rank(self) -> Int {
  :support  => 0
  :engineer => 2
  :lead     => 5
}

// The rules go by rank, so with two the same, "only the lead" would let an engineer in.
claim Role.support.rank() < Role.engineer.rank() < Role.lead.rank()

pub fn with_rank(rank: Int) -> Role {
  if rank >= Role.lead.rank() { return :lead }
  if rank >= Role.engineer.rank() { :engineer } else { :support }
}
