// Draws landscapes from above, as SVG. One unit of the picture is 10 cm.
import markup
import thicket { Cell, Ground, Landscape, Point }

const unit = 100
const margin = 40
const title_height = 200

const road_color = "rgb(105,105,110)"
const stress_color = "rgb(215,50,40)"

// The color of each species, by its position in the landscape's list.
const palette: List<(Int, Int, Int)> = [
  (190, 215, 90),
  (60, 140, 65),
  (80, 175, 165),
  (200, 140, 70),
]

// Lays panels out two to a row, above a key to the species.
pub fn sheet(panels: [Html], land: Landscape) -> Html {
  across = land.ground.width() / unit + margin
  down = land.ground.depth() / unit + title_height
  var parts = List<Html>()
  for at, panel in panels {
    x = margin + at % 2 * across
    y = title_height + at / 2 * down
    parts.push("<g transform='translate({x} {y})'>{panel}</g>")
  }

  (width, height) = (margin + 2 * across, panels.size.ceil_div(2) * down + title_height)
  for at, species in land.species {
    (x, y) = (margin + 30 + 320 * at, height - title_height / 3)
    parts.push("<circle cx='{x}' cy='{y}' r='28' fill='{color(at, 100)}'/>")
    parts.push("<text x='{x + 45}' y='{y + 20}'>{species.name}</text>")
  }

  (key_x, key_y) = (margin + 320 * land.species.size, height - title_height / 3 + 20)
  parts.push(
    "<text x='{key_x}' y='{key_y}' fill='{stress_color}'>A red ring marks a plant on the wrong soil.</text>"
  )

  """
    <svg xmlns='http://www.w3.org/2000/svg' viewBox='0 0 {width} {height}' font-family='sans-serif' font-size='60'>
    <rect width='{width}' height='{height}' fill='white'/>{parts}</svg>
    """
}

// Forbidden ground is water if it was on the first map, and otherwise it's a road.
pub fn panel(title: Str, land: Landscape, first_map: Ground) -> Html {
  var crowns = List<Html>()
  for plant in land.plants.sorted_by(each => each.height) {
    (x, y) = (plant.position.x / unit, plant.position.y / unit)
    radius = plant.crown_radius.ceil_div(unit)

    // Taller plants are brighter, as they would be in the sun.
    brightness = 60 + 40 * plant.height / land.species[plant.species].full_height
    fill = color(plant.species, brightness)
    if plant.stress > 0 {
      crowns.push(
        "<circle cx='{x}' cy='{y}' r='{radius}' fill='{fill}' stroke='{stress_color}' stroke-width='6'/>"
      )
    } else {
      crowns.push("<circle cx='{x}' cy='{y}' r='{radius}' fill='{fill}'/>")
    }
  }

  """
    <text y='-75'>{title}</text>{terrain(land.ground, first_map)}
    <g stroke='#23351f' stroke-width='2'>{crowns}</g>
    """
}

fn terrain(ground: Ground, first_map: Ground) -> List<Html> {
  size = ground.cell_size / unit
  var squares = List<Html>()
  for row in 0..ground.rows {
    for column in 0..ground.columns {
      corner = Point { x: column * ground.cell_size, y: row * ground.cell_size }
      cell = ground.cell_at(corner) else panic("a cell's corner is on the map")
      is_road = cell == :forbidden and first_map.cell_at(corner) != :forbidden
      fill: Text = if is_road { road_color } else { cell_color(cell) }

      // Squares overlap a little, so that no seams show between them.
      squares.push("""
        <rect x='{column * size}' y='{row * size}' width='{size + 4}' height='{size + 4}' fill='{fill}'/>
        """)
    }
  }

  squares
}

fn cell_color(cell: Cell) -> Text {
  match cell {
    :forbidden => "rgb(90,150,215)"
    :soil(wetness) => "rgb({238 - wetness},{226 - wetness * 3 / 4},{195 - wetness * 3 / 4})"
  }
}

fn color(species: Size, brightness: Int) -> Text {
  (red, green, blue) = palette[species]
  "rgb({red * brightness / 100},{green * brightness / 100},{blue * brightness / 100})"
}
