// The ordered list of rules, and the changes that can be proposed to it.
import json { Json }
import ./facts { Facts }
import ./purchase { Code, Purchase }
import ./rule { Action, Rule }

// A rule's id is that of the proposal that brought it, so an id always means the same rule.
pub data Entry is Json { id: Text, rule: Rule }

pub data Decision is Json { action: Action, rule_id: Text? }

// The first rule that matches decides. If none does, the purchase is allowed.
pub fn decide(list: [Entry], purchase: Purchase, facts: Facts) -> Decision {
  claim if list.all(entry => not entry.rule.matches(purchase, facts)) {
    result == Decision { action: :allow, rule_id: none }
  }

  claim every i, entry in list {
    if entry.rule.matches(purchase, facts)
        and every j in 0..i { not list[j].rule.matches(purchase, facts) } {
      result.action == entry.rule.action and result.rule_id == some(entry.id)
    }
  }

  claim result.follows_from(list, purchase, facts)

  match list.find_where(entry => entry.rule.matches(purchase, facts)) {
    some(at) => Decision { action: list[at].rule.action, rule_id: list[at].id }
    none => Decision { action: :allow, rule_id: none }
  }
}

pub spec fn Decision.follows_from(self, list: [Entry], purchase: Purchase, facts: Facts) -> Bool {
  opaque
  match list.filter(entry => entry.rule.matches(purchase, facts)).first() {
    some(first) => @action == first.rule.action and @rule_id == some(first.id)
    none => @action is :allow and @rule_id is none
  }
}

pub type Change = add(Addition) | replace(Replacement) | remove(Removal)
pub Change is Json { tag = :member("type") }

// The rule goes just ahead of the one that `before` names, or else at the end.
pub data Addition { rule: Rule, before: Code? = none }
pub data Replacement { rule_id: Code, rule: Rule }
pub data Removal { rule_id: Code }

// The rule that the change brings, if any.
pub fn Change.new_rule(self) -> Rule? {
  claim if self is :add(addition) { identical(result, some(addition.rule)) }
  claim if self is :replace(replacement) { identical(result, some(replacement.rule)) }

  match self {
    :add(addition) => addition.rule
    :replace(replacement) => replacement.rule
    :remove(_) => none
  }
}

// The rule that the change takes out, if any.
pub fn Change.old_rule_id(self) -> Text? {
  claim result == if self is :add(_) { none } else { @named_id() }

  match self {
    :add(_) => none
    :replace(replacement) => replacement.rule_id
    :remove(removal) => removal.rule_id
  }
}

// Returns the list as the proposal `id` would leave it, or none if the change names a rule that
// isn't in the list.
pub fn Change.applied_to(self, list: [Entry], id: Str) -> List<Entry>? {
  claim (result is not none) == @can_apply_to(list)
  claim if result is some(changed) { @turns(list, id, changed) }
  claim if result is some(changed) {
    @turns_ids(list.map(entry => entry.id), id, changed.map(entry => entry.id))
  }

  var changed = copy list
  match self {
    :add(Addition { rule, before }) => {
      at = if before is some(next) { try position(list, next) } else { list.size }
      changed.insert(at, Entry { id, rule })
    }
    :replace(Replacement { rule_id, rule }) => changed[try position(list, rule_id)] = Entry {
      id,
      rule,
    }
    :remove(Removal { rule_id }) => _ = changed.remove(try position(list, rule_id))
  }

  changed
}

// Whether the list has the rule that the change names, if it names one.
pub fn Change.fits(self, list: [Entry]) -> Bool {
  claim result == @can_apply_to(list)

  named = if self is :add(addition) { addition.before } else { @old_rule_id() }
  position(list, named else return true) is not none
}

spec fn Change.named_id(self) -> Text? {
  match self {
    :add(addition) => addition.before
    :replace(replacement) => replacement.rule_id
    :remove(removal) => removal.rule_id
  }
}

pub spec fn Change.can_apply_to(self, list: [Entry]) -> Bool {
  if @named_id() is some(named) { list.any(entry => entry.id == named) }
}

// Whether `changed` is `list` with just this change made, at the rule that it names.
pub spec fn Change.turns(self, list: [Entry], id: Text, changed: [Entry]) -> Bool {
  at = list.find_where(entry => entry.id == @named_id()) else list.size
  match self {
    :add(Addition { rule, before }) => (before is none or at < list.size)
      and identical(changed, list[..at] + [Entry { id, rule }] + list[at..])
    :replace(Replacement { rule, .. }) =>
      at < list.size and identical(changed, list[..at] + [Entry { id, rule }] + list[at + 1..])
    :remove(_) => at < list.size and identical(changed, list[..at] + list[at + 1..])
  }
}

// The same, of the lists' ids.
pub spec fn Change.turns_ids(self, ids: [Text], id: Text, changed: [Text]) -> Bool {
  at = ids.find_where(listed => listed == @named_id()) else ids.size
  match self {
    :add(addition) =>
      (addition.before is none or at < ids.size) and changed == ids[..at] + [id] + ids[at..]
    :replace(_) => at < ids.size and changed == ids[..at] + [id] + ids[at + 1..]
    :remove(_) => at < ids.size and changed == ids[..at] + ids[at + 1..]
  }
}

// No other rule comes or goes.
pub proof fn Change.moves_only_its_rules(
  self,
  ids: [Text],
  id: Text,
  changed: [Text],
  other: Text,
) {
  require @turns_ids(ids, id, changed)
  claim changed.count_of(other)
    == ids.count_of(other)
      + (if other == id and self is not :remove(_) { 1 } else { 0 })
      - (if other == @old_rule_id() { 1 } else { 0 })
}

fn position(list: [Entry], id: Str) -> Int? { list.find_where(entry => entry.id == id) }
