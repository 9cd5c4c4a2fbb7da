// A service that keeps the test sets of a programming olympiad team. NOTES.md has the rules that
// must always hold, and README.md says what enforces each. Any number of copies can share the
// database.

import codec
import cores
import keys
import settings
import sha256
import system
import server/config
import server/db { Db, Tx }
import server/http
import ./access { Role }
import ./database
import ./store { Locked }
import ./rules/problem { Problem }
import ./rules/quotas
import ./api/accounts
import ./api/changes { Mode }
import ./api/problems
import ./api/refusals
import ./api/test_cases
import ./api/solutions
import ./api/strict
import ./api/suggestions
import ./api/merges

// No route saves a test under a number that another test has, or once had.
claim before store.save(_, locked, after) { problem.reuses_no_number(locked.problem, after) }

// Nor does one give a test another input, unless the author or an admin converts it.
claim before store.save(_, locked, after) inside http.run_route {
  problem.keeps_inputs(locked.problem, after) or (is_by_author(locked) and Problem.convert called)
}

// An input is only saved under its own SHA-256.
claim before store.save_input(_, _, digest, content) { digest == codec.hex(sha256.sha256(content)) }

// No route saves a problem that's over its quotas.
claim before store.save(_, _, after) inside http.run_route {
  any quotas.check_contents(tests, solutions) returned _ {
    identical(tests, after.tests) and identical(solutions, after.solutions)
  }
}

// A route can't put together a problem of its own, and so get round the claims on Problem's
// methods.
claim never uses Problem.restore except [store.load]

// A route only changes a problem once it has read the request's mode, and that isn't a dry run.
claim before store.save inside http.run_route { is_for_real() }
claim before store.save_input inside http.run_route { is_for_real() }
claim before store.copy_inputs inside http.run_route { is_for_real() }
claim before store.save_merge inside http.run_route { is_for_real() }
claim before store.remove inside http.run_route { is_for_real() }

// Nothing else writes to the database, but for making accounts and problems.
claim never uses Db.write except [
  store.save,
  store.save_input,
  store.copy_inputs,
  store.save_merge,
  store.remove,
  store.create,
  accounts.add_account,
  accounts.replace_token,
]

spec fn is_for_real() -> Bool {
  any http.has_read<Mode>(_, _, mode) returned _ { not mode.dry_run }
}

// Only a problem's author or an admin removes it, merges into it, overrules the guard on a
// refiling, changes its groups, deletes or unpins a test, or revises or removes a solution.
claim before store.remove(_, locked) inside http.run_route { is_by_author(locked) }

claim before store.save(_, locked, after) inside http.run_route {
  is_by_author(locked)
    or (problem.needs_no_author(locked.problem, after) and not Problem.merge called)
}

// A pinned test stays in its problem and stays pinned, until the author or an admin unpins one.
claim before store.save(_, locked, after) inside http.run_route {
  problem.keeps_pins(locked.problem, after) or (is_by_author(locked) and Problem.unpin called)
}

// A withdrawn test joins no group until a coach files a test by hand.
claim before store.save(_, locked, after) inside http.run_route {
  problem.keeps_withdrawn(locked.problem, after) or Problem.file_by_hand called
}

spec fn is_by_author(locked: Locked) -> Bool {
  any access.check_right(_, right, author_id) returned _ {
    right is :author and author_id == locked.heading.author_id
  }
}

fn add_routes(edit router: http.Router<Text>) {
  // No write needs a key, since a repeat either sets the same values or is refused as a duplicate.
  router.ignore_idempotency_keys()

  accounts.add_routes(edit router)

  // Scoring a problem that fills its quotas takes longer than the usual limit of 250 ms.
  router.with(http.Options { cpu: 10s }, group => {
    problems.add_routes(edit group)
    test_cases.add_routes(edit group)
    solutions.add_routes(edit group)
    suggestions.add_routes(edit group)
    merges.add_routes(edit group)
  })

  router.health("/healthz", () => true)
}

// HOSTS lists the names that the server answers to, and DATABASE_URL names the database.
fn main() {
  system.private_file_modes()  // so that this machine's other users can't read what it saves
  host = settings.host("HOST") else "127.0.0.1"
  port = settings.port("PORT") else 8080
  admin_token = Keys.get("ADMIN_TOKEN") else fail config.invalid("ADMIN_TOKEN", "it isn't set")
  if not keys.has_min_size(admin_token, 16) {
    fail config.invalid("ADMIN_TOKEN", "it's under 16 bytes, so it could be guessed")
  }

  http_config = http.Config { max_body: 65_536, staff_role: Int(Role.admin) }

  // Check the settings first, since a migration can't be undone.
  http_config.validate(host)

  // Changes to a problem take turns, because store.stet locks it before it reads anything else.
  var opened = db.open_from_settings(db.all_read_committed())
  opened.migrate<database.Migrations>()

  // Up to four cores serve requests. They share what's created above, and the database's
  // connections. Each has its own copy of anything that's created inside this call.
  cores.each(config.core_count(port), _ => {
    with Db = opened {
      http.serve(
        host,
        port,
        http_config,
        request => access.sign_in(request, admin_token),
        refusals.respond,
        add_routes,
        order: strict.StrictWrites {
          bodiless: accounts.bodiless_routes + test_cases.bodiless_routes,
        },
      )
    }
  })
}
