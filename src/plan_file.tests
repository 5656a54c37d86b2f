import ./samples { plan_of }

test "a plan reads back as it was" {
  var plan = plan_of(["1 2v 3hc -vh", "-"])
  plan.put_table(88, Table { name: "同事 \"A\"", seats: 12, menu: :halal })
  plan.prices.halal_plate = 99.95
  expect decode(encode(plan)) == plan
}

test "a file that breaks a rule is refused" {
  (good, bad, reason) = each(
    (`"seats": 10`, `"seats": 1`, "Table 2 would have 2 guests in 1 seat."),
    (`"seat": 2`, `"seat": 40`, "There's no table 40."),
    (`"confirmed"`, `"declined"`, "can't be seated"),
    (`"name": "B"`, `"name": "A"`, "already a household"),
    (`"name": "B"`, `"name": "B\u001b"`, "must be one line"),
    (`"halal"`, `"kosher"`, "diet"),
    (`"diet"`, `"deit"`, "deit"),
    ("      3,", "      2,", "tables"),
  )
  contents = encode(plan_of(["2 2h", "-"])).replace(good, bad)
  message = {
    _ = decode(contents)
    "accepted"
  } catch e {
    e.reason
  }

  expect message.contains(reason)
}
