import json

test "an approval that an earlier release queued is dropped once a later answer has been mailed" {
  approval = json.decode_saved<Notice>(
    `{"to":"sam@example.com","subject":"Your request was approved","text":"Yes","stay_id":"1"}`
  )
  var db = State {}
  db.last_mailed.put(("1", "payment", 0), "a")
  db.last_mailed.put(("2", "request", 0), "b")
  expect not may_be_undone(db, approval)
  db.last_mailed.put(("1", "request", 7), "c")
  expect may_be_undone(db, approval)
  expect not may_be_undone(db, Notice {
    ..approval,
    subject: "Your sitter is asking to spend more",
  })
}
