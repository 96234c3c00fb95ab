fn plain(lights: [Light]) -> List<Member> {
  lights.map(light => Member { light, has_bypass: false })
}

fn bypassed(lights: [Light]) -> List<Member> {
  lights.map(light => Member { light, has_bypass: true })
}

fn overtone_and_watts(members: [Member]) -> (Int, Int) {
  best = best_arrangement(members)
  (best.overtone(), best.watts())
}

test "without bypasses, the darkest panel limits the whole chain" {
  expect overtone_and_watts(plain([100, 100, 100, 100])) == (4, 400)
  expect overtone_and_watts(plain([100, 25, 100, 60])) == (4, 100)
  expect overtone_and_watts(plain([100, 0, 100, 100])) == (4, 0)
}

test "a shaded panel drops out only when that pays" {
  expect overtone_and_watts(bypassed([100, 25, 100, 100])) == (3, 300)
  expect overtone_and_watts(bypassed([100, 80, 100, 100])) == (4, 320)
  expect overtone_and_watts(bypassed([100, 30, 30, 30])) == (4, 120)
  expect best_arrangement(bypassed([100, 25, 70, 100])).is_active == [true, false, true, true]
}

test "a bypass is no use while a panel without one is just as dark" {
  expect overtone_and_watts(bypassed([20, 100, 100]) + plain([20])) == (4, 80)
  expect overtone_and_watts(bypassed([20, 100, 100]) + plain([50])) == (3, 150)
}

test "a tie keeps the panels in" {
  expect overtone_and_watts(bypassed([100, 75, 100, 100])) == (4, 300)
  expect overtone_and_watts(bypassed([0, 0, 0])) == (3, 0)
}

expect overtone_and_watts([]) == (0, 0)

// Tries every combination of bypasses, and returns the most watts and then the most panels.
pub fn best_by_trying_all(members: [Member]) -> (Int, Int) {
  var best = (0, 0)
  for combination in 0..(1 << members.size) {
    var lights = List<Int>(), is_allowed = true
    for i, member in members {
      if ((combination >> i) & 1) == 1 {
        lights.push(member.light)
      } else if not member.has_bypass {
        is_allowed = false
      }
    }

    outcome = (lights.size * (lights.min() else 0), lights.size)
    if is_allowed and outcome > best { best = outcome }
  }

  best
}

test "the choice matches trying every combination" (drawn: List<Member>) {
  members = drawn[..min(drawn.size, 12)]
  (watts, overtone) = best_by_trying_all(members)
  expect overtone_and_watts(members) == (overtone, watts)
}
