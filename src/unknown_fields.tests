// An unknown field is refused where ignoring it could leave a test unrepeated.
import server/scenarios
import ./clients { add_lift, client, outcome, with_server }

with scenarios

test "a plan's test can't have a misspelled field" {
  with_server(() => {
    plan = """
      \{"name":"Block E","installers":["ann"],"inspectors":["bob"],
      "components":[\{"key":"brake","serial":"B1"}],
      "tests":[\{"key":"hold","uses":["brake"]},\{"key":"stop","afer":["hold"]}]}
      """
    expect outcome(client("ann").post("/lifts", plan)) == "400 invalid_field"
    expect client("ann").post("/lifts", plan.replace("afer", `\u0061fter`)).int_at("id") == 1
  })
}

test "a new defect can't have a misspelled field" {
  with_server(() => {
    add_lift()
    (bob, path) = (client("bob"), "/lifts/1/defects")
    defect = `{"severity":"major","note":"Cracked","components":["brake"]}`
    expect outcome(bob.post(path, defect)) == "400 invalid_field"
    expect bob.get(path).int_at("defects.size") == 0
  })
}
