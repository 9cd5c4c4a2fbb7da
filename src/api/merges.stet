// The routes that merge another problem's tests into this one, and show past merges.
import error
import json { Json }
import server/db { Page, Tx }
import server/http
import server/owned
import server/verbs { Verbs }
import /src/access { Coach }
import /src/rules/merging { Review }
import /src/store { PastMerge }
import ./changes { Mode }
import ./views { Report }

pub fn add_routes(edit router: http.Router<Text>) {
  router.query("GET /problems/:id/merges", list)

  // This leaves room for a review of every result in a full problem.
  router.with(http.Options { max_body: 16 << 20 }, group => {
    group.change("POST /problems/:id/merges", merge)
  })
}

// The pages are short, because one review can be megabytes long.
fn list(_: Coach, edit tx: Tx, id: Int, paging: owned.Wanted<5>) -> Page<PastMerge> {
  _ = store.heading(edit tx, id)
  store.past_merges(edit tx, id, paging.page())
}

data Merge is Json { source: Int, review: Review = Review {} }

// The source is left as it is, so it may be anyone's.
fn merge(coach: Coach, edit tx: Tx, id: Int, mode: Mode, wanted: Merge) -> Report {
  error.check(wanted.source != id, "A problem can't be merged with itself.", code: "same_problem")
  (target, source) = store.lock_both(edit tx, id, wanted.source)
  access.check_right(coach, :author, target.heading.author_id)
  (after, _) = changes.make(edit tx, target, mode, problem => {
    problem.merge(source.problem, wanted.review, mode.allow_gains)
  })

  if not mode.dry_run {
    decided = wanted.review.only(merging.conflicts(target.problem.tests, source.problem.tests))
    store.copy_inputs(edit tx, source, target)
    store.save_merge(edit tx, coach, source, target, decided)
  }

  views.of_change(target.problem, after, mode.dry_run)
}
