// Old names and the new ones that replace them.

pub type Renames { new_names: Map<Text, Text> }

pub fn Renames.new(take new_names: Map<Text, Text>) -> Renames { Renames { new_names } }

// A name that isn't listed stays as it is, and a new name isn't renamed again.
pub fn Renames.of(self, name: Str) -> Str { @new_names.get(name) else name }
