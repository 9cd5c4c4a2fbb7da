// Accounts, their roles and their tokens.
import json
import keys
import server/scenarios { TestClient, anonymous }
import /src/access { Role }
import /src/main { with_server }
import ./helpers/clients { add_account, add_coach, admin, run_sql, server_keys, with_token }
import ./helpers/requests { add_problem }

with scenarios
with Keys, keys.KeyChecks = server_keys()

test "only an admin hands out tokens, and a new token ends the last one" {
  with_server(() => {
    ann = add_coach("ann")
    expect anonymous().post("/problems", `{"title":"Sums"}`).status() == 401
    expect ann.post("/accounts", `{"name":"bo","role":"admin"}`).status() == 403
    expect ann.post("/accounts/2/token", "").status() == 403
    expect admin().post("/accounts/2/token", "").status() == 201
    expect ann.post("/problems", `{"title":"Sums"}`).status() == 401
  })
}

test "the first admin can't be given a new token, since that wouldn't end ADMIN_TOKEN" {
  with_server(() => {
    refused = admin().post("/accounts/1/token", "")
    expect refused.status() == 409 and refused.text_at("code") == "token_is_a_setting"
  })
}

test "every kind of account has just one token that works, however often it asks for another" {
  with_server(() => {
    for role in Role.all {
      body = json.object().text("name", "new {role.name}").text("role", role.name).finish()
      expect admin().post("/accounts", body).status() == 201
    }

    for id in 1..=3 {
      var holders: List<TestClient> = if id == 1 { [admin()] } else { [] }
      for _ in 0..3 {
        reply = admin().post("/accounts/{id}/token", "")
        if reply.status() == 201 { holders.push(with_token("holder", reply.text_at("token"))) }
        expect not holders.is_empty()
        for at, holder in holders {
          expect holder.get("/problems").status() == if at == holders.size - 1 { 200 } else { 401 }
        }
      }
    }
  })
}

test "a token that's stored for the first admin doesn't sign in" {
  with_server(() => {
    holder = add_coach("ann")
    run_sql("""
      with moved as (delete from account where id = 2 returning token_hash)
      update account set token_hash = (select token_hash from moved) where id = 1
      """)

    expect holder.get("/problems").status() == 401
  })
}

test "an account that's made as an admin may do what an admin may" {
  with_server(() => {
    sums = add_problem(add_coach("ann"))
    expect admin().post("/accounts", `{"name":"ann","role":"admin"}`).text_at("code")
      == "name_taken"
    head = add_account(admin(), "head", :admin)
    expect head.post("/accounts/2/token", "").status() == 201
    expect head.delete(sums).status() == 204
  })
}

test "any admin, and nobody else, sees every account, whoever made it" {
  with_server(() => {
    (ann, eve) = (add_coach("ann"), add_account(admin(), "eve", :admin))
    _ = add_account(eve, "spare", :admin)
    items = [
      `{"id":1,"name":"admin","role":"admin"}`,
      `{"id":2,"name":"ann","role":"coach"}`,
      `{"id":3,"name":"eve","role":"admin"}`,
      `{"id":4,"name":"spare","role":"admin"}`,
    ]

    for caller in [admin(), eve] {
      expect caller.get("/accounts").json_at("items") == "[{items.join(",")}]"
    }

    expect ann.get("/accounts").status() == 403 and anonymous().get("/accounts").status() == 401
  })
}

// Follows `next` from the first page to the last.
fn account_ids(query: Str = "") -> List<Int> {
  var ids = List<Int>(), after: Text = ""
  loop {
    page = admin().get("/accounts?after={after}{query}")
    for at in 0..page.int_at("items.size") { ids.push(page.int_at("items.{at}.id")) }
    after = json.parse(page.body).at("next").opt_text() else return ids
  }
}

// For each new account, which of the admins so far makes it, and its role.
type Makings = List<(u8, Role)> where it.size <= 6

test "the first admin can shut out everyone else, knowing only what the list shows" (
  makings: Makings,
) {
  with_server(() => {
    var admins: List<TestClient> = [admin()], others = List<TestClient>()
    for at, (maker, role) in makings {
      made = add_account(admins[Int(maker) % admins.size], "account {at}", role)
      if role is :admin { admins.push(made) }
      others.push(made)
    }

    for other in others { expect other.get("/problems").status() == 200 }
    for id in account_ids("&limit=2") { _ = admin().post("/accounts/{id}/token", "") }
    for other in others { expect other.get("/problems").status() == 401 }
  })
}

test "the pages have each of 300 accounts once, in order of id" {
  with_server(() => {
    run_sql("insert into account (name, role) select -n, 'coach' from generate_series(2, 300) n")

    // This rewrites the row, which moves it in the table.
    _ = admin().post("/accounts/2/token", "")
    expect account_ids() == List.filled_by(300, at => at + 1)
    expect admin().get("/accounts").int_at("items.size") == 100
  })
}

test "a dry run doesn't end a coach's token" {
  with_server(() => {
    ann = add_coach("ann")
    expect admin().post("/accounts/2/token?dry_run=true", "").status() == 400
    expect ann.get("/problems").status() == 200
  })
}
