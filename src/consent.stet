// The menu file's `reassigned`: the keys that the bank allows to start another action than before.

// Keys, and the action that they and any that begin with them may now start. The keys needn't lead
// anywhere themselves.
pub data Reassignment { keys: List<Text>, action: Text }

// Whether an entry names this action, and has these keys or the first few of them.
pub spec fn accepts(entries: [Reassignment], keys: [Text], action: Text) -> Bool {
  opaque

  any entry in entries {
    entry.action == action
      and entry.keys.size <= keys.size
      and keys[..entry.keys.size] == entry.keys
  }
}

// The entries are grouped, since there may be one for each of thousands of changed routes.
pub type Consent {
  pub readonly entries: ProofOnly<List<Reassignment>>,
  by_action: Map<Text, List<Reassignment>>,
}
  claim every entry in @entries { @by_action.has(entry.action) }
  claim every action, group in @by_action {
    group == @entries.filter(entry => entry.action == action)
  }

pub fn Consent.new(entries: List<Reassignment>) -> Consent {
  claim result.entries == entries

  Consent { entries: proof_only(entries), by_action: entries.group_by(entry => entry.action) }
}

// Whether the bank has accepted that these keys now start this action.
pub fn Consent.covers(self, keys: [Text], action: Text) -> Bool {
  claim result == accepts(@entries, keys, action)

  group = @by_action.get(action) else return false
  group.any(entry => keys.starts_with(entry.keys))
}
