// The proof stops at `uploads.save`. These tests compare all that the whole server sends.
import server/scenarios { anonymous }
import server/two_worlds
import ./samples { february_cutoff }
import ./scenes { february, future, install, january, march, operator, upload, with_server }

with scenarios

test "a meter can't tell what another meter has sent" {
  set_time_limit(5m)
  (customer, neighbor) = each(("ann", "m10"), ("bo", "m"))
  two_worlds.run(with_server, worlds => {
    olga = operator()
    (mine, theirs) = (install(olga, "m1", "ann"), install(olga, neighbor, customer))
    _ = upload(mine, [february("a")])
    _ = worlds.secretly(owner: olga, outsiders: [mine, anonymous()], () => {
      _ = upload(theirs, [february("a", 6), february("b"), january("c"), march("d"), march("d", 7)])
      scenes.correct(olga, neighbor, [scenes.settling(march("d", 7), 1, 7)])
    })

    // These share an id, a whole reading or nothing with the other meter's records.
    for record in [
      february("a"),
      february("a", 6),
      february("b"),
      march("c"),
      future("d"),
      january("e"),
    ] {
      expect upload(mine, [record]).status() == 200
    }

    for outsider in [mine, anonymous()] {
      expect scenes.close_through(outsider, "2027-02").status() == 401
    }

    scenes.pass_cutoff(february_cutoff)
    expect upload(mine, [february("d"), february("b")]).status() == 200
    expect upload(mine, [february("b", -1)]).status() == 400
  })
}
