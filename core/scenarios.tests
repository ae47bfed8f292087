// Generated changes and sample keys, for the tests of several modules.
import ../buckets { Buckets }

// There are few names, so that they often leave and return.
pub type Tree = ash | birch | cedar | elm | fir | hazel | oak | pine | rowan | yew

pub const keys: List<Text> = List.filled_by(60, n => "key {n}")

pub fn six_trees() -> Buckets { Buckets.new(Tree.all[..6].map(tree => tree.name)) }

// Removes a bucket if it's live, and adds it if it isn't. It returns false for the only bucket.
pub fn toggle(edit buckets: Buckets, name: Str) -> Bool {
  if buckets.names() == [name] { return false }
  if buckets.has(name) { buckets.remove(name) } else { buckets.add(name) }
  true
}

pub fn after_toggling(trees: [Tree]) -> Buckets {
  var buckets = six_trees()
  for tree in trees { _ = toggle(edit buckets, tree.name) }
  buckets
}

pub fn lookups(buckets: Buckets) -> List<Text> { keys.map(key => copy buckets.lookup(key)) }
