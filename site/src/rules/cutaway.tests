expect layers_of([]).is_empty()

test "a material that comes back is listed again, in its place" {
  layers = layers_of([:snow, :snow, :clay, :snow, :mud, :mud, :mud])
  expect layers.map(layer => layer.describe())
    == ["2 mm snow", "1 mm baked mud", "1 mm snow", "3 mm wet mud"]
}
