// An admin adds and lists accounts, and hands out their tokens.
import error
import json { Json }
import sql { Row }
import server/auth
import server/db { Page, Tx }
import server/http { Created, Staff }
import server/owned
import server/verbs { Verbs }
import /src/access { Role }

const token_route = "POST /accounts/:id/token"

// strict.stet refuses a body that's sent to one of these.
pub const bodiless_routes: List<Text> = [token_route]

pub fn add_routes(edit router: http.Router<Text>) {
  router.query("GET /accounts", list)
  router.change("POST /accounts", add_account)
  router.change(token_route, replace_token)
}

type AccountName = Text where 1 <= it.char_count() <= 100

data NewAccount is Json { name: AccountName, role: Role }
data Account is Json, Row { id: Int, name: Text, role: Role }

fn list(admin: Staff<Text>, edit tx: Tx, paging: owned.Wanted<100>) -> Page<Account> {
  tx.page<Account>(access.accounts_for_admin(admin), "id", paging.page())
}

fn add_account(admin: Staff<Text>, edit tx: Tx, new: NewAccount) -> Created<Account> {
  added = tx.execute_one<Account>("""
    insert into {access.accounts_for_admin(admin)} (name, role) values ({new.name}, {new.role})
    on conflict (name) do nothing returning *
    """)

  Created(added else fail error.conflict("An account has that name already.", code: "name_taken"))
}

// The account's last token stops working.
fn replace_token(admin: Staff<Text>, edit tx: Tx, id: Int) -> http.Response {
  if id == access.first_admin_id {
    fail error.conflict(
      "To replace this account's token, change ADMIN_TOKEN and restart the server.",
      code: "token_is_a_setting",
    )
  }

  token = auth.new_token()
  tx.must_change(
    "update {access.accounts_for_admin(admin)} set token_hash = {token.hash} where id = {id}"
  )
  http.json_with_token(201, "token", token)
}
