// Who is calling. Everyone who has an account is a coach of the same team.

import error
import json { Json }
import keys
import sql { Row }
import server/auth
import server/http { MaybeStaff, Staff }
import server/tables

// In order of rank, since the library knows a role by its number.
pub type Role = coach | admin
pub Role is Json
pub Role is Row

// The first migration adds this account, which is an admin.
pub const first_admin_id = 1

data TokenOwner is Row { id: Int, role: Role }

// The first admin's only token is a setting. Every other is stored, as its hash.
pub fn sign_in(request: http.SignInRequest, admin_token: keys.Key) -> auth.SignIn<Text> {
  proof = auth.verify_key("ADMIN_TOKEN", request.bearer(), admin_token) catch e {
    return auth.key_unavailable(e)
  }

  if proof is not none {
    return auth.by_proof_lookup(proof, _ => :found("{first_admin_id}", Int(Role.admin)))
  }

  auth.by_hash(request.bearer(), hash => {
    owner = Accounts.whole().find_by_token<TokenOwner>("token_hash", hash) else return :unknown
    if owner.id == first_admin_id { return :unknown }
    :found("{owner.id}", Int(owner.role))
  })
}

pub type Coach = MaybeStaff<Text>

pub fn account_id(coach: Coach) -> Int {
  coach.caller.id.to_int() else panic("sign_in only gives ids that are numbers")
}

// Who may make a change. An admin may do whatever a problem's author may.
pub type Right = any_coach | author

pub fn check_right(coach: Coach, right: Right, author_id: Int) {
  claim succeeds
    == (right is :any_coach or coach.staff is not none or account_id(coach) == author_id)

  if right is :author and coach.staff is none and account_id(coach) != author_id {
    fail error.forbidden("Only the problem's author may do that.", code: "not_author")
  }
}

pub type Accounts {}

Accounts is tables.OfMember {
  name = "account"
  member_column = "id"
}

pub fn accounts_for_admin(admin: Staff<Text>) -> sql.Writable<Accounts, sql.Everyone> {
  Accounts.whole().for_staff(admin)
}
