// Races between changes to one record. With no server in the way, far more orders are tried.
import fake_net
import tasks
import time { TimeOfDay }
import server/db { Schema }
import server/test_db
import ./database

with fake_net.Network = test_db.network(),
  Net = fake_net.FakeNet {},
  test_db.TestDb = test_db.new(database.Migrations.steps, existing: [])

type Change = promote | suspend | extend_suspension | attend | attend_a_minute_later | start_later

fn march(day: Int) -> Day { Date.of(2026, 3, day) else panic("not a date") }

fn kim(started_on: Day) -> Student {
  Student {
    name: "Kim",
    born_on: Date { year: 2010, month: 5, day: 1 },
    started_on,
    first_level: 10,
  }
}

fn Record.apply(edit self, change: Change) {
  match change {
    :promote => @promote(Promotion { day: march(5), level: 20 })
    :suspend => @suspend(Suspension { first_day: march(5) })
    :extend_suspension =>
      @amend_suspension(1, Suspension { first_day: march(4), last_day: march(20) })
    :attend => @attend(Class { day: march(5), starts_at: TimeOfDay.from_ms_since_midnight(0) })
    :attend_a_minute_later =>
      @attend(Class { day: march(5), starts_at: TimeOfDay.from_ms_since_midnight(60_000) })
    :start_later => @correct(kim(march(6)))
  }
}

test "of two changes that clash, one is saved and the other refused, in any order" {
  pair = each(
    [Change.promote, :suspend],
    [:promote, :extend_suspension],
    [:promote, :promote],
    [:attend, :attend],
    [:attend, :attend_a_minute_later],
    [:attend, :start_later],
  )
  test_db.connect(connection => with db.Pool = db.new_pool(), db.Db = connection {
    id = db.transaction(tx => {
      _ = tx.execute("insert into rank (level, name) values (10, 'White'), (20, 'Yellow')")
      add(edit tx, kim(march(1)))
    })

    before = db.transaction(tx => update(edit tx, id, record => record.suspend(Suspension {
      first_day: march(10),
      last_day: march(20),
    })))

    saved = simulate(only: [], () => tasks.map(pair, change => {
      db.transaction(
        tx => some(update(edit tx, id, record => record.apply(change)))
      ) catch error.Error { status: 409, .. } {
        none
      }
    }))

    after = db.transaction(tx => load(edit tx, id))
    expect saved.filter_map(record => record) == [after] and after != before
  })
}
