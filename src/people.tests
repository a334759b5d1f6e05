import server/scenarios { anonymous, kill, start }
import ./scenes { signed_in, with_server }

with scenarios

test "the administrator is added once, and only staff see who is here" {
  with_server(() => {
    kill()
    start([])
    expect signed_in("boss").get("/people").json_at("people") == `["boss"]`
    expect anonymous().get("/people").status() == 401
  })
}
