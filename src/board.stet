// Draws the house from above. Each square is two columns wide, so that it looks square.
import extra/tui { Frame, Run, Style }
import ./game { Game }
import ./house { Room, Spot, Thing, Tile }
import ./memory
import ./scene { Scene }

pub const columns = 2 * house.width

pub table Sprite | emoji: Str | ascii: Str | color: u8 {
  cat            | "🐈"       | "@@"       | 214
  sleeper        | "😴"       | "Zz"       | 231
  owner          | "👴"       | "Mr"       | 231
  dog            | "🐕"       | "dd"       | 223
  sausage        | "🌭"       | "c>"       | 210
  ship           | "⛵"       | "Sh"       | 231
  clock          | "⏰"       | "Cl"       | 231
  trophy         | "🏆"       | "Tr"       | 231
  vase           | "🏺"       | "Va"       | 231
  teacup         | "🍵"       | "Te"       | 231
  wreck          | "💥"       | "**"       | 203
  cat_prints     | "∴ "       | ":."       | 214
  dog_prints     | "🐾"       | "oo"       | 137
}

pub table sprite_of(thing: Thing) -> Sprite {
  :ship   => :ship
  :clock  => :clock
  :trophy => :trophy
  :vase   => :vase
  :teacup => :teacup
}

pub fn Sprite.glyph(self, is_ascii: Bool) -> Str {
  if is_ascii { @ascii } else { @emoji }
}

pub fn Sprite.run(self, is_ascii: Bool, background: u8 = 233) -> Run {
  Run {
    text: @glyph(is_ascii),
    style: Style { color: :numbered(@color), background: :numbered(background), bold: true },
  }
}

// The colors are from the terminal's palette of 256. Each tile can be told by its glyph alone.
pub data Look { glyph: Str, color: u8, background: u8 }

pub fn Look.run(self) -> Run {
  Run {
    text: @glyph,
    style: Style { color: :numbered(@color), background: :numbered(@background) },
  }
}

pub table look(tile: Tile) -> Look {
  :wall  => Look { glyph: "##", color: 240, background: 240 }
  :gap   => Look { glyph: "()", color: 87, background: 236 }
  :door  => Look { glyph: "/ ", color: 179, background: 233 }
  :floor => Look { glyph: "  ", color: 240, background: 233 }
  :mud   => Look { glyph: "~~", color: 137, background: 233 }
  :low   => Look { glyph: "--", color: 180, background: 94 }
  :high  => Look { glyph: "==", color: 153, background: 24 }
}

// How a tile looks while the owner can see it.
pub table lit_look(tile: Tile) -> Look {
  :wall  => look(:wall)
  :gap   => Look { ..look(:gap), background: 58 }
  :door  => Look { glyph: "/.", color: 179, background: 58 }
  :floor => Look { glyph: " .", color: 143, background: 58 }
  :mud   => Look { glyph: "~~", color: 180, background: 58 }
  :low   => Look { glyph: "--", color: 230, background: 136 }
  :high  => Look { glyph: "==", color: 195, background: 32 }
}

pub const shut_door = Look { glyph: "[]", color: 232, background: 179 }
pub const rug = Look { glyph: "%%", color: 177, background: 233 }
const known_gap = Look { glyph: "><", color: 203, background: 236 }
const basket = Look { glyph: "\\/", color: 174, background: 52 }
const teetering_background: u8 = 160

// Where each room's name is written on the wall, as a column and a row.
table label_position(room: Room) -> (Int, Int) {
  :study       => (4, 0)
  :living_room => (20, 0)
  :bedroom     => (40, 0)
  :hall        => (26, 6)
  :kitchen     => (6, 14)
  :dining_room => (21, 14)
  :garden      => (40, 14)
}

fn is_known_gap(game: Game, spot: Spot) -> Bool {
  spot.tile() == :gap and memory.knows_gap(game.owner.memory, spot)
}

fn sprite_at(game: Game, spot: Spot) -> Sprite? {
  scene = game.scene
  if spot == scene.cat.at { return :cat }
  if spot == game.owner.at {
    return if game.owner.is_asleep { :sleeper } else { :owner }
  }

  if spot == scene.dog.at { return :dog }
  if scene.thing_at(spot) is some(thing) { return sprite_of(thing) }
  if scene.sausages.has(spot) { return :sausage }
  if scene.has_wreck_at(spot) { return :wreck }

  // Prints mustn't hide that a door is shut, or that he knows a gap.
  if scene.is_shut(spot) or is_known_gap(game, spot) { return none }
  if scene.prints.has((:cat, spot)) { return :cat_prints }
  if scene.prints.has((:dog, spot)) { return :dog_prints }
  none
}

// What's drawn in place of a square's tile.
fn marking_at(game: Game, spot: Spot) -> Look? {
  if is_known_gap(game, spot) { return known_gap }
  if spot == house.dog_basket { return basket }
  if house.rugs.has(spot) { return rug }
  none
}

// It has the background of lit floor, or of lit furniture.
spec fn Look.is_lit(self) -> Bool { @background is 58 | 136 | 32 }

spec fn keeps_its_colors(scene: Scene, spot: Spot) -> Bool {
  spot.tile() == :wall
    or scene.is_shut(spot)
    or (scene.thing_at(spot) is some(thing) and scene.placement(thing).condition is :teetering(_))
}

fn ground_at(game: Game, spot: Spot) -> Look {
  claim if not keeps_its_colors(game.scene, spot) {
    result.is_lit() == game.owner.senses().sees(game.scene, spot)
  }

  scene = game.scene
  if scene.is_shut(spot) { return shut_door }

  is_lit = game.owner.senses().sees(scene, spot)
  if marking_at(game, spot) is some(marking) {
    return if is_lit {
      Look { ..marking, background: lit_look(:floor).background }
    } else {
      marking
    }
  }

  ground = if is_lit { lit_look(spot.tile()) } else { look(spot.tile()) }
  if scene.thing_at(spot) is some(thing) and scene.placement(thing).condition is :teetering(_) {
    return Look { ..ground, background: teetering_background }
  }

  ground
}

pub fn draw(edit frame: Frame, game: Game, is_ascii: Bool) {
  for spot in house.spots {
    ground = ground_at(game, spot)
    run = if sprite_at(game, spot) is some(sprite) {
      sprite.run(is_ascii, ground.background)
    } else {
      ground.run()
    }

    frame.put(2 * spot.x, spot.y, run.text, run.style)
  }

  label = Style { color: :numbered(253), background: :numbered(look(:wall).background) }
  for room in Room.all {
    (column, row) = label_position(room)
    frame.put(column, row, " {room.title} ", label)
  }
}
