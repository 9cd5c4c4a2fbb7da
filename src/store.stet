// Reads and saves problems. The tables' lines are private, so no other module can reach their rows.
import error
import json { Json }
import sql { Row }
import server/db { Tx }
import server/tables
import ./access { Coach }

pub data Heading is Json, Row { id: Int, title: Text, author_id: Int }

type Problems {}

Problems is tables.Shared {
  name = "problem"
  fixed = ["author_id"]
}

pub fn create(edit tx: Tx, author: Coach, title: Str) -> Heading {
  tx.execute_one<Heading>("""
    insert into {Problems.rows()} (title, author_id) values ({title}, {access.account_id(author)})
    on conflict (title) do nothing returning *
    """)
    else fail error.conflict("A problem has that title already.", code: "title_taken")
}
