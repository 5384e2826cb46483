// The policies that a dispatcher has saved.
import json { Json }
import unicode
import ./policy { Policy, presets, sliders_name }

pub const max_name_length = 40

pub table Refusal | message: Str {
  blank           | "Give the policy a name first."
  too_long        | "That name is too long."
  taken           | "There's already a policy with that name."
  not_stored      | "This browser wouldn't store it."
}

pub data Shelf { policies: List<Policy> = [] }

pub Shelf is Json

// Saving never replaces or changes a policy that's already there.
pub fn Shelf.save(edit self, policy: Policy) {
  claim @policies == if fails { old @policies } else { old @policies + [policy] }
  claim if (old @policies).any(other => other.name == policy.name) { fails }

  // A name of up to 40 characters is accepted, unless it's blank or reads the same as another.
  spec name = look_of(policy.name)
  spec is_new = name != look_of(sliders_name)
    and every other in presets + old @policies { look_of(other.name) != name }
  claim succeeds == (name != "" and policy.name.char_count() <= 40 and is_new)

  key = look_of(policy.name)
  if key.is_empty() { fail Refusal.blank }
  if policy.name.char_count() > max_name_length { fail Refusal.too_long }
  if key == look_of(sliders_name) or has_name(presets, key) or has_name(@policies, key) {
    fail Refusal.taken
  }

  @policies.push(policy)
}

fn has_name(policies: [Policy], key: Str) -> Bool {
  policies.any(policy => look_of(policy.name) == key)
}

// A page shows a run of spaces as one, and some characters not at all.
fn look_of(name: Str) -> Text {
  var seen = ""
  for letter in name.chars {
    if not unicode.is_default_ignorable(letter) { seen.push_char(letter) }
  }

  unicode.name_key(unicode.words(seen).join(" "))
}

// Deleting takes away that one policy, and leaves the others as they were, in their order. Stored
// text may have been written by hand, so even one that has the same name stays.
pub fn Shelf.remove(edit self, policy: Policy) {
  spec before = old @policies
  claim if not before.has(policy) { @policies == before }
  claim if before.has(policy) {
    any at in 0..before.size { before[at] == policy and @policies == before.without(at) }
  }

  claim every other in before { other == policy or @policies.has(other) }

  if @policies.find(policy) is some(at) { _ = @policies.remove(at) }
}
