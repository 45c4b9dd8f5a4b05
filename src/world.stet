// Claims are made about every way of giving the quantities values. None of this is compiled.

// The prover has no fractions, so the values are whole numbers, of any size.
internal spec data World { values: SpecMap<Text, Int>, drops_signs: Bool }

internal spec fn World.value(self, name: Text) -> Int {
  value = @values.get(name) else 0
  if @drops_signs and value < 0 { -value } else { value }
}

// The same world, with each name standing for its quantity's size.
internal spec fn World.sizes(self) -> World { World { values: @values, drops_signs: true } }
