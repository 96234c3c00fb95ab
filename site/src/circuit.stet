// The toy's electrical model of one chain.
//
// One current runs through a chain, and it's only as strong as the light on the darkest active
// panel. Each active panel gives a watt for each percent of that current. A panel that has a bypass
// may drop out, and then it neither gives power nor holds the others back.

pub const full_sun = 100

// How much of the sun reaches a panel, in percent.
pub type Light = Int where 0 <= it <= full_sun

pub data Member { light: Light, has_bypass: Bool }

// A way to run a chain. `is_active` has an item for each member, which is false if it's bypassed.
pub data Arrangement { is_active: List<Bool>, current: Light }

pub fn Arrangement.overtone(self) -> Size { @is_active.count(is_active => is_active) }

pub fn Arrangement.watts(self) -> Int { @overtone() * @current }

// Finds the bypass combination that gives the most power. A tie goes to the one with more panels.
//
// There's no need to try them all. Once a combination's darkest panel is chosen, every panel that's
// at least as bright adds power for free, so each member stands for just one candidate.
pub fn best_arrangement(members: [Member]) -> Arrangement {
  claim is_possible(members, result.is_active)
  claim members.is_empty() or result.overtone() >= 1
  claim result.current == darkest(members, result.is_active)
  claim result.watts() == watts_with(members, result.is_active)

  current = best_current(members)
  Arrangement { is_active: members.map(member => member.light >= current), current }
}

fn best_current(members: [Member]) -> Light {
  claim members.is_empty() or any member in members { member.light == result }
  claim if members.is_empty() { result == full_sun }
  claim can_carry(members, result)
  claim every member in members {
    if can_carry(members, member.light) { is_as_good(members, result, member.light) }
  }

  // The darkest member's current needs no bypass, so it's always a candidate.
  var best: Light = members.map(member => member.light).min() else full_sun
  for member in members {
    if can_carry(members, member.light) and not is_as_good(members, best, member.light) {
      best = member.light
    }
  }

  best
}

// Whether each panel that's too dark for this current has a bypass.
fn can_carry(members: [Member], current: Light) -> Bool {
  members.all(member => member.has_bypass or member.light >= current)
}

fn is_as_good(members: [Member], current: Light, other: Light) -> Bool {
  watts = watts_at(members, current)
  other_watts = watts_at(members, other)
  watts > other_watts or (watts == other_watts and current <= other)
}

fn watts_at(members: [Member], current: Light) -> Int {
  members.count(member => member.light >= current) * current
}

// What follows is the model as the brief gives it, for any combination of bypasses, and the rules
// that `best_arrangement` is held to. None of it runs.

// Only a panel that has a bypass can drop out.
pub spec fn is_possible(members: [Member], is_active: [Bool]) -> Bool {
  is_active.size == members.size
    and every i in 0..members.size { is_active[i] or members[i].has_bypass }
}

// The light on the darkest active panel.
spec fn darkest(members: [Member], is_active: [Bool]) -> Int {
  require is_active.size == members.size
  claim 0 <= result <= full_sun
  claim every i in 0..members.size {
    if is_active[i] { result <= members[i].light }
  }

  claim (result == full_sun and every active in is_active { not active })
    or any i in 0..members.size { is_active[i] and members[i].light == result }

  if members.is_empty() { return full_sun }
  last = members.size - 1
  rest = darkest(members[..last], is_active[..last])
  if is_active[last] { min(rest, members[last].light) } else { rest }
}

pub spec fn watts_with(members: [Member], is_active: [Bool]) -> Int {
  require is_active.size == members.size

  is_active.count(active => active) * darkest(members, is_active)
}

pub proof fn no_combination_gives_more(members: [Member], is_active: [Bool]) {
  require is_possible(members, is_active)
  claim watts_with(members, is_active) <= best_arrangement(members).watts()

  // The candidate that its darkest panel stands for has the same current, and no fewer panels.
  spec current = darkest(members, is_active)
  spec best = best_current(members)
  active_panels_are_bright(members, is_active, current)
  prove best_arrangement(members).watts() == watts_at(members, best)
  if members.first_where(member => member.light == current) is some(weakest) {
    prove can_carry(members, weakest.light)
    prove watts_with(members, is_active) <= watts_at(members, weakest.light)
    prove watts_at(members, weakest.light) <= watts_at(members, best)
  } else {
    prove is_active.count(active => active) == 0
  }
}

proof fn active_panels_are_bright(members: [Member], is_active: [Bool], current: Int) {
  require is_active.size == members.size
  require every i in 0..members.size {
    if is_active[i] { members[i].light >= current }
  }

  claim is_active.count(active => active) <= members.count(member => member.light >= current)

  if members.is_empty() { return }
  last = members.size - 1
  active_panels_are_bright(members[..last], is_active[..last], current)
}

// The same panels and bypasses, with no more light on any of them.
pub spec fn is_shadier(shaded: [Member], sunny: [Member]) -> Bool {
  shaded.size == sunny.size and every i in 0..sunny.size {
    shaded[i].light <= sunny[i].light and shaded[i].has_bypass == sunny[i].has_bypass
  }
}

pub proof fn shade_never_helps_a_chain(shaded: [Member], sunny: [Member]) {
  require is_shadier(shaded, sunny)
  claim best_arrangement(shaded).watts() <= best_arrangement(sunny).watts()

  no_combination_gives_more(sunny, best_arrangement(shaded).is_active)
}

pub proof fn full_sun_bypasses_nothing(members: [Member]) {
  require every member in members { member.light == full_sun }
  claim best_arrangement(members).overtone() == members.size
  claim best_arrangement(members).watts() == 100 * members.size
}

pub proof fn a_tie_keeps_the_most_panels(members: [Member], is_active: [Bool]) {
  require is_possible(members, is_active)
  require watts_with(members, is_active) == best_arrangement(members).watts()
  claim is_active.count(active => active) <= best_arrangement(members).overtone()

  // A tie goes to the lower current, which at least as many panels are bright enough for.
  spec current = darkest(members, is_active)
  spec best = best_current(members)
  active_panels_are_bright(members, is_active, current)
  prove best_arrangement(members).watts() == watts_at(members, best)
  prove best_arrangement(members).overtone() == members.count(member => member.light >= best)
  if members.first_where(member => member.light == current) is some(weakest) {
    prove can_carry(members, weakest.light)
    prove watts_with(members, is_active) <= watts_at(members, weakest.light)
    prove best <= current
    prove members.count(member => member.light >= current)
      <= members.count(member => member.light >= best)
  } else {
    prove is_active.count(active => active) == 0
  }
}

// With a bypass on every panel, one panel in the light is enough to keep a chain sounding.
pub proof fn bypasses_prevent_a_hole(members: [Member], lit: Size) {
  require every member in members { member.has_bypass }
  require lit < members.size and members[lit].light > 0
  claim best_arrangement(members).watts() > 0
}

pub proof fn a_panel_with_no_bypass_limits_its_chain(members: [Member], at: Size) {
  require at < members.size and not members[at].has_bypass
  claim best_arrangement(members).watts() <= members.size * members[at].light
}
