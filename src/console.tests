import server/scenarios { anonymous, kill, start }
import ./scenes { operator, with_server }

with scenarios

test "a meter is registered once, and outlasts a crash" {
  with_server(() => {
    olga = operator()
    expect scenes.register(olga, "m1", "ann").status() == 201

    kill()
    start([])
    expect scenes.register(olga, "m1", "bo").status() == 409
  })
}

test "registering takes an operator and good names" {
  with_server(() => {
    expect scenes.register(anonymous(), "m1", "ann").status() == 401
    expect scenes.register(operator(), "m/1", "ann").status() == 400
    expect scenes.register(operator(), "m1", "").status() == 400
  })
}
