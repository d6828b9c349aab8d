// The school's ranks, and their saved rules.
import error
import json { Json }
import sql { Row }
import server/db { Tx }
import server/http { SignedIn, Staff }
import server/row
import server/row_ids { Id }
import server/tables
import server/verbs { Verbs }
import ./rule

// A rank is known by its level, and a higher level is a higher rank. Levels needn't be consecutive.
pub type Level = Int where 0 <= it <= 1_000

type RankName = Text where not it.is_blank() and it.char_count() <= 100

type RuleText = Text where it.size <= 2_000

// `rule` says when someone who holds this rank is ready to leave it. It's kept as it was written.
pub data Rank is Row { level: Id<Ranks>, name: Text, rule: Text? }
pub Rank is Json { writes_null = true }

pub type Ranks {}
Ranks is tables.Shared { name = "rank" }

pub Ranks is row_ids.Table {
  Key = Int
  fn column() -> row_ids.Column { Ranks.whole().ids_in("level") }
}

// Returns every rank, from the lowest up.
pub fn load_all(edit tx: Tx) -> List<Rank> {
  tx.all<Rank>("select * from {Ranks.rows()} order by level")
}

pub fn check_exists(edit tx: Tx, level: Level) {
  if tx.one<Int>("select level from {Ranks.rows()} where level = {level}") is none {
    fail error.bad_request("There's no rank at level {level}.", code: "no_such_rank")
  }
}

pub fn add_routes(edit router: http.Router<Text>) {
  router.query("GET /ranks", list_ranks)
  router.change("PUT /ranks/:level", save_rank)
  router.change("DELETE /ranks/:level", remove_rank)
  router.change("PUT /ranks/:level/rule", save_rule)
  router.change("DELETE /ranks/:level/rule", remove_rule)
}

data RankList is Json { items: List<Rank> }

fn list_ranks(_: SignedIn<Text>, edit tx: Tx) -> RankList { RankList { items: load_all(edit tx) } }

data SentRank is Json { name: RankName }

fn save_rank(_: Staff<Text>, edit tx: Tx, level: Level, sent: SentRank) -> Rank {
  row.required(tx.execute_one<Rank>("""
    insert into {Ranks.rows()} (level, name) values ({level}, {sent.name})
    on conflict (level) do update set name = excluded.name
    returning *
    """))
}

// A foreign key refuses this with 409 if the rank is in a student's record.
fn remove_rank(_: Staff<Text>, edit tx: Tx, level: Level) {
  tx.must_change("delete from {Ranks.rows()} where level = {level}")
}

data SentRule is Json { rule: RuleText }

fn save_rule(_: Staff<Text>, edit tx: Tx, level: Level, sent: SentRule) -> Rank {
  _ = rule.parse(sent.rule)
  set_rule(edit tx, level, sent.rule)
}

fn remove_rule(_: Staff<Text>, edit tx: Tx, level: Level) { _ = set_rule(edit tx, level, none) }

fn set_rule(edit tx: Tx, level: Level, text: Str?) -> Rank {
  error.found(
    tx.execute_one<Rank>(
      "update {Ranks.rows()} set rule = {text} where level = {level} returning *"
    )
  )
}
