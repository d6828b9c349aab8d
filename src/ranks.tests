import keys
import server/scenarios
import ./school {
  details, enrolled, hire, open_school, promoted, put_rule, school_keys, signed_in, with_server,
}

with scenarios
with keys.Keys, KeyChecks = school_keys()

test "the head instructor keeps the ladder, and any instructor reads it" {
  with_server(() => {
    head = signed_in("sensei")
    ana = hire(head, "ana")
    expect head.put("/ranks/20", `{"name": "Yelow"}`).status() == 200
    expect head.put("/ranks/10", `{"name": "White"}`).status() == 200
    expect head.put("/ranks/20", `{"name": "Yellow"}`).status() == 200
    expect ana.put("/ranks/30", `{"name": "Green"}`).status() == 403
    expect ana.delete("/ranks/10").status() == 403

    listed = ana.get("/ranks")
    expect listed.int_at("items.size") == 2
    expect listed.text_at("items.0.name") == "White" and listed.text_at("items.1.name") == "Yellow"

    expect head.delete("/ranks/10").status() == 204 and head.delete("/ranks/10").status() == 404
  })
}

test "a rank needs a name of its own" {
  with_server(() => {
    head = signed_in("sensei")
    expect head.put("/ranks/10", `{"name": "White"}`).status() == 200
    expect head.put("/ranks/20", `{"name": "White"}`).status() == 409
    expect head.put("/ranks/20", `{"name": " "}`).status() == 400
  })
}

test "a rank's level is 0 to 1,000" {
  with_server(() => {
    head = open_school()
    expect head.put("/ranks/0", `{"name": "Lowest"}`).status() == 200
    expect head.put("/ranks/1000", `{"name": "Highest"}`).status() == 200
    expect head.put("/ranks/1001", `{"name": "Too high"}`).status() == 404
    expect head.post("/students", details("Kim", level: 1001)).status() == 400
  })
}

test "a rank can't be removed while a student has a promotion to it" {
  with_server(() => {
    head = open_school()
    lee = enrolled(head, details("Lee"))
    promotion = promoted(head, lee, "2026-04-01", 20).int_at("id")
    expect head.delete("/ranks/20").status() == 409
    expect head.delete("{lee}/promotions/{promotion}").status() == 204
    expect head.delete("/ranks/20").status() == 204
  })
}

test "a rule is kept until the head instructor replaces it with a valid one, or removes it" {
  with_server(() => {
    head = open_school()
    ana = hire(head, "ana")
    expect put_rule(head, 10, "classes >= 48").status() == 200
    expect put_rule(head, 11, "classes >= 48").status() == 404
    expect put_rule(ana, 10, "true").status() == 403
      and ana.delete("/ranks/10/rule").status() == 403

    misspelled = put_rule(head, 10, "clases >= 40")
    expect misspelled.status() == 400 and misspelled.contains("months_in_grade")
    expect head.put("/ranks/10", `{"name": "Novice"}`).text_at("rule") == "classes >= 48"

    expect head.delete("/ranks/10/rule").status() == 204
    expect ana.get("/ranks").json_at("items.0.rule") == "null"
  })
}

test "a rule has numbers up to 1,000,000, and up to 2,000 bytes" {
  with_server(() => {
    head = open_school()
    expect put_rule(head, 10, "classes >= 1000000").status() == 200
    expect put_rule(head, 10, "classes >= 1000001").status() == 400

    longest = "classes >= 1".pad_end(2_000)
    expect put_rule(head, 10, longest).status() == 200
    expect put_rule(head, 10, "{longest} ").status() == 400
    expect head.get("/ranks").text_at("items.0.rule") == longest
  })
}
