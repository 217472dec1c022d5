// The layers that the cutaway lists and draws for a side.
import ./material { Material }

pub data Layer { material: Material, millimeters: Int }

// The stack that a list of layers describes, a millimeter at a time.
spec fn spelled_out(layers: [Layer]) -> [Material] {
  outer = layers.last() else return []
  spelled_out(layers[..layers.size - 1]) + repeated(outer.material, outer.millimeters)
}

spec fn repeated(material: Material, times: Int) -> [Material] {
  if times <= 0 { [] } else { repeated(material, times - 1) + [material] }
}

// Lists the layers from the peel outward.
pub fn layers_of(stack: [Material]) -> List<Layer> {
  // Nothing is left out, added or moved.
  claim spelled_out(result) == stack

  // No layer is empty, or listed as two.
  claim every layer in result { layer.millimeters > 0 }
  claim every at in 1..result.size { result[at - 1].material != result[at].material }

  var layers = List<Layer>()
  for done, material in stack {
    // The layers so far describe the millimeters so far.
    invariant spelled_out(layers) == stack[..done]

    if layers.last()?.material == some(material) {
      layers[layers.size - 1].millimeters += 1
    } else {
      layers.push(Layer { material, millimeters: 1 })
    }
  }

  layers
}

pub fn Layer.describe(self) -> Text { "{@millimeters} mm {@material.label}" }
