// Claims are made about every way of giving the quantities values. None of this is compiled.

// The prover has no fractions, so the values are whole numbers, of any size.
internal spec data World { values: SpecMap<Text, Int> }

internal spec fn World.value(self, name: Text) -> Int { @values.get(name) else 0 }
