import keys
import server/scenarios
import ./center { add_teacher, director, with_server }

with scenarios
with Keys, keys.KeyChecks = center.fake_keys()

test "the director replaces the whole table, with its bands in any order" {
  with_server(() => {
    ann = add_teacher("Ann").client
    expect ann.get("/ratios").body == `{"bands":[]}`
    expect center.set_ratios([(0, 3), (12, 5), (24, 8)]).status() == 200
    expect center.set_ratios([(18, 6), (0, 4)]).status() == 200
    expect ann.get("/ratios").json_at("bands")
      == `[{"from_months":0,"children_per_adult":4},{"from_months":18,"children_per_adult":6}]`
  })
}

test "a table that makes no sense is refused, and the last one stays" {
  with_server(() => {
    _ = center.set_ratios([(0, 4)])
    expect center.set_ratios([]).text_at("code") == "bad_table"
    expect center.set_ratios([(0, 4), (0, 5)]).text_at("code") == "bad_table"
    expect center.set_ratios([(0, 6), (12, 4)]).text_at("code") == "bad_table"
    expect center.set_ratios([(0, 0)]).status() == 400
    expect center.set_ratios([(-1, 4)]).status() == 400
    expect director().get("/ratios").int_at("bands.0.children_per_adult") == 4
  })
}
