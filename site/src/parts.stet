// Small views that several screens share.
import browser
import icons { Icon }
import ./art/colors { material_color, material_edge }
import ./art/section { draw_section, extent }
import ./rules/material { Blow, Material }
import ./rules/orange { Orange }
import ./rules/stretch { HazardKind }
import ./rules/verdict { Ribbon, freshness_for_ribbons }

const pixels_per_unit = 3.0

pub const ribbon_terms =
  "A ribbon needs at least {freshness_for_ribbons}% fresh, and once won, it's kept."

pub view Section(orange: Orange, blow: Blow?, label: Str) {
  var pen: CanvasRenderingContext2D? = none

  // A browser that resets its graphics gives the canvas back blank.
  var resets = 0

  task repaint {
    restart on @pen, @resets, orange, blow

    pen_in_hand = @pen else return
    pen_in_hand.set_transform(pixels_per_unit, 0, 0, pixels_per_unit, 0, 0)
    draw_section(pen_in_hand, orange, blow)
  }

  <canvas
    class="section"
    width={(extent * pixels_per_unit).to_fixed(0)}
    height={(extent * pixels_per_unit).to_fixed(0)}
    role="img"
    aria-label={label}
    on.mount={
      @pen = element.get_context("2d")
      element.on_contextrestored(_ => @resets += 1)
    }
  ></canvas>
}

pub view Swatch(material: Material) {
  <span
    class="swatch"
    style.background-color={material_color(material)}
    style.border-color={material_edge(material)}
  ></span>
}

pub view HazardIcon(kind: HazardKind) {
  match kind {
    :drop => <Icon name={icons.arrow_down_to_line}/>
    :rocks => <Icon name={icons.mountain}/>
    :brambles => <Icon name={icons.asterisk}/>
    :gulls => <Icon name={icons.bird}/>
  }
}

pub view TooBruised() {
  <p class="too-bruised">"Too bruised for ribbons: they need {freshness_for_ribbons}% fresh."</p>
}

pub view RibbonIcon(ribbon: Ribbon, is_won: Bool) {
  <span
    class="rosette rosette-{ribbon.name}"
    class.won={is_won}
    data-tip="{ribbon.title}: {ribbon.goal}. {ribbon_terms}"
    role="img"
    aria-label="{ribbon.title}: {if is_won { "won" } else { "not won" }}"
  >
    <RibbonEmblem ribbon={ribbon}/>
  </span>
}

pub view RibbonEmblem(ribbon: Ribbon) {
  match ribbon {
    :flawless => <Icon name={icons.sparkles}/>
    :easy_peeler => <Icon name={icons.citrus}/>
    :chilled => <Icon name={icons.snowflake}/>
  }
}
