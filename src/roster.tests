// Saving records to a database, with no server in the way: changes that race, which lets far more
// orders be tried than in a scene, and a grading's results.
import fake_net
import tasks
import time { TimeOfDay }
import server/db { Schema }
import server/test_db
import ./database
import ./samples { kim_details, march }

with fake_net.Network = test_db.network(),
  Net = fake_net.FakeNet {},
  test_db.TestDb = test_db.new(database.Migrations.steps, existing: [])

type Change = promote | suspend | extend_suspension | attend | attend_a_minute_later | start_later

fn Record.apply(edit self, change: Change) {
  match change {
    :promote => @promote(Promotion { day: march(5), level: 20 })
    :suspend => @suspend(Suspension { first_day: march(5) })
    :extend_suspension =>
      @amend_suspension(1, Suspension { first_day: march(4), last_day: march(20) })
    :attend => @attend(Class { day: march(5), starts_at: TimeOfDay.from_ms_since_midnight(0) })
    :attend_a_minute_later =>
      @attend(Class { day: march(5), starts_at: TimeOfDay.from_ms_since_midnight(60_000) })
    :start_later => @correct(kim_details(march(6)))
  }
}

test "of two changes that clash, one is saved and the other refused, in any order" {
  pair = each(
    [Change.promote, :suspend],
    [:promote, :extend_suspension],
    [:promote, :promote],
    [:attend, :attend],
    [:attend, :attend_a_minute_later],
    [:attend, :start_later],
  )
  test_db.connect(connection => with db.Pool = db.new_pool(), db.Db = connection {
    id = db.transaction(tx => {
      _ = tx.execute("insert into rank (level, name) values (10, 'White'), (20, 'Yellow')")
      add(edit tx, kim_details(march(1)))
    })

    before = db.transaction(tx => update(edit tx, id, record => record.suspend(Suspension {
      first_day: march(10),
      last_day: march(20),
    })))

    saved = simulate(only: [], () => tasks.map(pair, change => {
      db.transaction(
        tx => some(update(edit tx, id, record => record.apply(change)))
      ) catch error.Error { status: 409, .. } {
        none
      }
    }))

    after = db.transaction(tx => load(edit tx, id))
    expect saved.filter_map(record => record) == [after] and after != before
  })
}

test "a pass keeps its promotion until its grading is undone, and a failure blocks only the start" {
  test_db.connect(connection => with db.Pool = db.new_pool(), db.Db = connection {
    (first, second) = db.transaction(tx => {
      _ = tx.execute("insert into rank (level, name) values (10, 'White'), (20, 'Yellow')")
      _ = tx.execute("insert into grading (id, day) values (1, '2026-03-05')")
      (add(edit tx, kim_details(march(1))), add(edit tx, kim_details(march(1))))
    })

    (pass, failure) = (Result { day: march(5), new_level: 20 }, Result { day: march(5) })
    db.transaction(tx => add_results(edit tx, 1, Map.of_pairs([(first, pass), (second, failure)])))
    _ = db.transaction(tx => update(edit tx, second, record => record.apply(:promote)))

    var passed = db.transaction(tx => load(edit tx, first))
    expect passed.results.values() == [pass]
    expect passed.promotions.values() == [Promotion { day: march(5), level: 20 }]
    expect passed.remove_promotion(passed.promotions.keys()[0]) fails Refusal.from_grading
    expect passed.grade(2, failure) fails Refusal.already_graded

    var failed = db.transaction(tx => load(edit tx, second))
    failed.remove_promotion(failed.promotions.keys()[0])
    expect failed.correct(kim_details(march(6))) fails Refusal.before_start
    failed.correct(kim_details(march(5)))

    // The single promotion on the day of the failure stays.
    db.transaction(tx => remove_results(edit tx, 1))
    after = [first, second].map(id => db.transaction(tx => load(edit tx, id)))
    expect after.map(record => (record.results.size, record.promotions.size)) == [(0, 0), (0, 1)]
  })
}
