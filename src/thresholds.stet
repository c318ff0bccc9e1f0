// The routes for the disclosure threshold. Each setting is kept as a row, and the last one applies.
import json { Json }
import sql { Row }
import server/db { Tx }
import server/http { SignedIn }
import server/row
import server/verbs { Verbs }
import ./access { Reviewer }
import ./disclosure { Threshold }

pub fn add_routes(edit router: http.Router<Text>) {
  router.query("GET /threshold", current)
  router.change("PUT /threshold", set_threshold)
}

// `set_by` is the reviewer's account. It and `set_at` are none for the default.
pub data Setting is Row { percent: Threshold, set_by: Int?, set_at: Moment? }
pub Setting is Json { writes_null = true }

pub fn current(caller: SignedIn<Text>, edit tx: Tx) -> Setting {
  tx.one<Setting>("select * from {access.thresholds(caller)} order by id desc limit 1")
    else Setting { percent: disclosure.default_threshold, set_by: none, set_at: none }
}

data NewSetting is Json { percent: Threshold }

fn set_threshold(reviewer: Reviewer, edit tx: Tx, new: NewSetting) -> Setting {
  row.required(tx.execute_one<Setting>("""
    insert into {access.editable_thresholds(reviewer)} (percent, set_by)
    values ({new.percent}, {reviewer.id}) returning *
    """))
}
