// A lift's components and tests, and how they refer to each other (R3, R4).
import server/store

pub const max_components = 100
pub const max_tests = 200

pub type Key = Text where 1 <= it.size <= 40 and it.bytes.all(b => b is 'a'..='z' | '0'..='9' | '-')

pub type TestState = pending | passed | failed | witnessed | void

// A test as its author wrote it, with keys that may name nothing.
pub data DraftTest { key: Key, uses: List<Key> = [], after: List<Key> = [] }

// `uses` holds positions among the plan's components, and `after` among its tests. A position takes
// one byte in the store, where a key can take forty.
pub data Test { key: Key, uses: List<Size>, after: List<Size> }

pub type Plan { pub readonly components: List<Key>, pub readonly tests: List<Test> }
  where components.size <= max_components and tests.size <= max_tests
  // allow(slow-guard): the `where` above limits the number of components.
  claim are_distinct(@components)
  claim are_distinct(@tests.map(test => test.key))
  claim every test in @tests {
    every used in test.uses { used < @components.size }
  }
  claim every at, test in @tests {
    every earlier in test.after { earlier < at }
  }
  claim every used in 0..@components.size {
    any test in @tests { test.uses.has(used) }
  }

pub Plan is store.Row

pub spec fn are_distinct(keys: [Key]) -> Bool {
  every j in 0..keys.size {
    every i in 0..j { keys[i] != keys[j] }
  }
}

// Whether `found` gives the position in `known` of each of `keys`.
spec fn locates(found: [Size], keys: [Key], known: [Key]) -> Bool {
  found.size == keys.size
    and every i in 0..found.size { found[i] < known.size and known[found[i]] == keys[i] }
}

// R3 and R4.
spec fn is_valid(components: [Key], drafts: [DraftTest]) -> Bool {
  are_distinct(components)
    and are_distinct(drafts.map(draft => draft.key))
    and (every key in components {
      any draft in drafts { draft.uses.has(key) }
    })
    and every at, draft in drafts {
      are_distinct(draft.uses)
        and are_distinct(draft.after)
        and (every key in draft.uses { components.has(key) })
        and every key in draft.after {
          any earlier in 0..at { drafts[earlier].key == key }
        }
    }
}

// Returns none if the plan breaks R3 or R4.
pub fn Plan.of(take components: List<Key>, drafts: [DraftTest]) -> Plan? {
  require components.size <= max_components and drafts.size <= max_tests
  claim (result is not none) == is_valid(old components, drafts)

  // The plan is the one that was written: no key is dropped, added or mistaken for another.
  claim if result is some(plan) {
    plan.components == old components
      and plan.tests.size == drafts.size
      and every at, test in plan.tests {
        test.key == drafts[at].key
          and locates(test.uses, drafts[at].uses, plan.components)
          and locates(test.after, drafts[at].after, drafts.map(draft => draft.key))
      }
  }

  keys = drafts.map(draft => draft.key)
  if has_repeat(components) or has_repeat(keys) { return none }

  var tests = List<Test>()
  for at, draft in drafts {
    invariant tests.size == at
    invariant every i in 0..at { locates(tests[i].uses, drafts[i].uses, components) }

    used = try positions(draft.uses, components)
    after = try positions(draft.after, keys[..at])
    tests.push(Test { key: draft.key, uses: used, after })
  }

  for used in 0..components.size {
    prove tests.any(test => test.uses.has(used))
      == any draft in drafts { draft.uses.has(components[used]) }
    if not tests.any(test => test.uses.has(used)) { return none }
  }

  Plan { components, tests }
}

fn has_repeat(keys: [Key]) -> Bool {
  claim result == not are_distinct(keys)

  for at, key in keys {
    if keys[..at].has(key) { return true }
  }

  false
}

// Returns where each key is in `known`, or none if one is repeated or isn't there.
fn positions(keys: [Key], known: [Key]) -> List<Size>? {
  claim (result is not none) == (are_distinct(keys) and every key in keys { known.has(key) })
  claim if result is some(found) { locates(found, keys, known) }

  if has_repeat(keys) { return none }
  var found = List<Size>()
  for key in keys { found.push(try known.find(key)) }
  found
}

// Returns a test as its author wrote it.
pub fn Plan.draft_of(self, at: Size) -> DraftTest {
  test = @tests[at]
  DraftTest {
    key: test.key,
    uses: test.uses.map(used => @components[used]),
    after: test.after.map(earlier => @tests[earlier].key),
  }
}

// The keys of the tests at the chosen positions, in plan order.
pub fn Plan.keys_where(self, is_chosen: [Bool]) -> List<Key> {
  require is_chosen.size == @tests.size
  claim every at, test in @tests { result.has(test.key) == is_chosen[at] }
  claim @is_in_order(result) and are_distinct(result)

  var keys = List<Key>()
  for at, test in @tests {
    if is_chosen[at] { keys.push(test.key) }
  }

  keys
}

// Whether these are keys of tests, in plan order.
pub spec fn Plan.is_in_order(self, keys: [Key]) -> Bool {
  (every key in keys {
    any test in @tests { test.key == key }
  })
    and every j in 0..keys.size {
      every i in 0..j { @comes_before(keys[i], keys[j]) }
    }
}

spec fn Plan.comes_before(self, first: Key, second: Key) -> Bool {
  any j in 0..@tests.size {
    @tests[j].key == second and any i in 0..j { @tests[i].key == first }
  }
}

pub fn Plan.has_test(self, key: Key) -> Bool { @tests.any(test => test.key == key) }

pub fn Plan.test_at(self, key: Key) -> Size {
  claim result < @tests.size and @tests[result].key == key

  @tests.find_where(test => test.key == key) else panic("the plan has this test")
}

pub fn Plan.component_at(self, key: Key) -> Size {
  claim result < @components.size and @components[result] == key

  @components.find(key) else panic("the plan has this component")
}
