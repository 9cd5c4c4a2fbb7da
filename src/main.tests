// Scenes run the real server beside an empty database, on a simulated network and clock. Those
// about the whole server are here, and the rest are in scenes/, with a file for each subject.
import sql
import server/db { Schema }
import server/scenarios { becomes_true, set_peer }
import server/test_db
import ./scenes/helpers/clients { add_coach, admin, server_keys }
import ./scenes/helpers/fixtures { add_sums }

with scenarios

with Keys, KeyChecks = server_keys()

// The database starts with these migrations applied, and these rows in it.
pub fn with_server(
  migrated: [db.Step] = database.Migrations.steps,
  inserts: [Sql] = [],
  scene: fn(),
) {
  test_db.run(main, migrated, inserts: inserts, scene)
}

test "a bad path or method is refused as such, ahead of a bad query" {
  with_server(() => {
    expect admin().delete("/problems/../1?x").status() == 400
    expect admin().delete("/nothing?x").status() == 404
    expect admin().delete("/problems?x").status() == 405
  })
}

test "a database that's down isn't taken for a wrong token or a missing problem" {
  with_server(() => {
    ann = add_coach("ann")
    sums = add_sums(ann)
    set_peer("sql", :down)
    expect ann.get(sums).status() == 503 and admin().delete(sums).status() == 503

    set_peer("sql", :ok)
    expect becomes_true(1m, () => ann.get(sums).status() == 200)
  })
}
