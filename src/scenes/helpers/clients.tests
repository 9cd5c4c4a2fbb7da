// Who calls the server, and what else a scene can do to it.
import json
import keys { FakeKeys }
import sql
import tasks
import server/db
import server/scenarios { TestClient, as_user, kill, start }
import server/test_db
import /src/access { Role }

const admin_token: Str = "the admin's token for tests"

// The test database accepts any client, so its password is empty.
pub fn server_keys() -> FakeKeys {
  FakeKeys.with_keys([("DATABASE_URL", "".bytes), ("ADMIN_TOKEN", admin_token.bytes)])
}

pub fn with_token(name: Str, token: Str) -> TestClient {
  as_user(name).with_header("authorization", "Bearer {token}")
}

pub fn admin() -> TestClient { with_token("admin", admin_token) }

pub fn add_account(maker: TestClient, name: Str, role: Role) -> TestClient {
  body = json.object().text("name", name).text("role", role.name).finish()
  id = maker.post("/accounts", body).int_at("id")
  with_token(name, maker.post("/accounts/{id}/token", "").text_at("token"))
}

pub fn add_coach(name: Str) -> TestClient { add_account(admin(), name, :coach) }

// Without this, one of two racing requests is done before the other has connected to the database.
pub fn open_connections() {
  _ = tasks.map_index(4, _ => admin().get("/problems/1").status())
}

// The server is killed, so only what it had saved is left.
pub fn restart() {
  kill()
  start([])
}

// Changes the database behind the server's back.
pub fn run_sql(statement: sql.Statement) {
  with db.Pool = db.new_pool(), db.Db = test_db.of_scene() { _ = db.execute(statement) }
}
