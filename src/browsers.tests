import server/scenarios { anonymous, stored_rows }
import ./main { logged_in, sign_up, with_server }

with scenarios

test "a browser is recorded with its engine, and not by a stranger" {
  with_server(() => {
    chair = logged_in("chair")
    blink = `{"engine":"blink"}`
    expect anonymous().put("/browsers/edge", blink).status() == 401
    expect sign_up("ann").put("/browsers/edge", blink).status() == 403
    expect chair.put("/browsers/edge", `{"engine":"Blink"}`).status() == 400
    expect chair.put("/browsers/Edge", blink).status() == 404
    expect stored_rows("browsers").size == 0

    expect chair.put("/browsers/edge", blink).body == `{"name":"edge","engine":"blink"}`
    expect stored_rows("browsers").size == 1
  })
}
