// What one member's replies can tell them about another.
import server/scenarios { Reply, TestClient, anonymous }
import server/two_worlds
import ../main { with_server }
import ./helpers { appoint, brisk_policy, Library, open_library, sign_up }

with scenarios

// What a member may do with a title that only they and the staff should know of.
type Secret = loan | place | offer | reservation | club_loan

// Copy c0 is on the shelf at the north branch.
fn Library.make_secret(self, secret: Secret, member: TestClient, name: Str) -> Reply {
  reply = match secret {
    :loan => @lend("c0", name)
    :place | :offer => @join(name, "north", by: member)
    :reservation | :club_loan => @reserve(1, 0, 4, club: "{name}'s club", by: member)
  }

  expect reply.status() is 201 | 204
  if secret is :offer {
    expect @check_in("c0", "north").text_at("copy.for_reader") == name
  }

  if secret is :club_loan {
    expect @lend_to_club("c0", reply.text_at("id")).status() == 201
  }

  reply
}

// Bo's place in line, expected date and refusals have to depend on what others do, but not on who.
test "a member's replies are the same whoever else borrows, waits or reserves" {
  set_time_limit(5m)
  secret = each(Secret.all)
  two_worlds.run(with_server, worlds => {
    library = open_library(["north", "north", "south"], brisk_policy)
    [ann, cy, bo] = ["ann", "cy", "bo"].map(name => appoint(library.boss, name, "leader"))
      else panic("there are three")
    _ = library.lend("c1", "bo")
    _ = library.reserve(2, 19, 24, by: bo)
    _ = worlds.secretly_either(
      owner: ann,
      outsiders: [bo, anonymous()],
      () => library.make_secret(secret, ann, "ann"),
      () => library.make_secret(secret, cy, "cy"),
    )

    // A refusal could tell too, so Bo earns each one that depends on someone else.
    expect library.join("bo", "south", by: bo).status() == 204
    expect library.join("dee", "south").status() == 204
    expect library.reserve(3, 1, 2, by: bo).text_at("error") == "too_few_copies"
    expect bo.post("/copies/c1/renewal", "").text_at("error") == "readers_ahead"
    expect bo.post("/copies/c0/renewal", "").status() == 404
    for name in ["ann", "cy"] {
      expect library.join(name, "north", by: bo).status() == 404
      expect bo.delete("/titles/{library.title}/waiting/{name}").status() == 404
    }
  })
}

test "a reader who isn't waiting can't tell that there's a loan or a reservation at all" {
  set_time_limit(5m)
  secret: Secret = each(:loan, :reservation, :club_loan)
  tells: List<Str> = ["PUT /titles/:id/waiting/:name"]  // Joining gets them an expected date.
  two_worlds.run(with_server, except: tells, scene: worlds => {
    library = open_library(["north"], brisk_policy)
    (ann, bo) = (appoint(library.boss, "ann", "leader"), sign_up("bo"))
    _ = worlds.secretly(
      owner: ann,
      outsiders: [bo, anonymous()],
      () => library.make_secret(secret, ann, "ann"),
    )

    expect bo.post("/copies/c0/renewal", "").status() == 404
    expect library.reserve(1, 1, 2, by: bo).status() == 403
  })
}
