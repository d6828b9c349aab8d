import keys
import server/scenarios { Reply }
import ./school { details, enrolled, hire, open_school, school_keys, with_server }

with scenarios
with keys.Keys, KeyChecks = school_keys()

fn is_refused(reply: Reply, status: Int, code: Str) -> Bool {
  reply.status() == status and reply.text_at("code") == code
}

test "the head instructor enrolls and removes students" {
  with_server(() => {
    head = open_school()
    ana = hire(head, "ana")
    expect ana.post("/students", details("Kim")).status() == 403
    kim = enrolled(head, details("Kim"))
    expect ana.get("/students").text_at("items.0.name") == "Kim"
    expect head.delete("/ranks/10").status() == 409

    expect ana.delete(kim).status() == 403
    expect head.delete(kim).status() == 204 and head.delete(kim).status() == 404
    expect ana.get("/students").int_at("items.size") == 0
  })
}

test "details that can't be true are refused" {
  with_server(() => {
    head = open_school()
    expect head.post("/students", details("Kim", born_on: "2026-01-02")).status() == 400
    expect head.post("/students", details("Kim", born_on: "0000-01-01")).status() == 400
    expect head.post("/students", details("Kim\u{0}")).status() == 400
    expect is_refused(head.post("/students", details("Kim", level: 11)), 400, "no_such_rank")
    early = details("Kim", started_on: "2027-03-02")
    expect is_refused(head.post("/students", early), 400, "in_the_future")
  })
}

test "a retry doesn't enroll a student twice, even if a reply is lost" {
  with_server(() => {
    head = open_school().with_header("idempotency-key", "k")
    _ = simulate(only: [:lost_reply], () => head.post("/students", details("Kim")))
    expect head.post("/students", details("Kim")).status() == 201
    expect head.get("/students").int_at("items.size") == 1
  })
}
