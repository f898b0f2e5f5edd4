// Draws the house from above. Each square is two columns wide, so that it looks square.
import extra/tui { Frame, Run, Style }
import ./game { Game }
import ./house { Room, Spot, Thing }
import ./memory
import ./scene { Scene }

pub const columns = 2 * house.width

// The colors are from the terminal's palette of 256.
const dark_floor: u8 = 233
const dark_gap: u8 = 236
const lit_floor: u8 = 58
const wall_gray: u8 = 240
const door_brown: u8 = 179
const teetering_red: u8 = 160

pub table Sprite | emoji: Str | ascii: Str | color: u8 {
  cat            | "🐈"       | "@@"       | 214
  sleeper        | "😴"       | "Zz"       | 231
  owner          | "👴"       | "Mr"       | 231
  dog            | "🐕"       | "dd"       | 223
  sausage        | "🌭"       | "c>"       | 210
  ship           | "⛵"       | "Sh"       | 231
  clock          | "⏰"       | "Cl"       | 231
  trophy         | "🏆"       | "Tr"       | 231
  vase           | "🏺"       | "Va"       | 231
  teacup         | "🍵"       | "Te"       | 231
  wreck          | "💥"       | "**"       | 203
  cat_prints     | "∴ "       | ":."       | 214
  dog_prints     | "🐾"       | "oo"       | 137
}

pub table sprite_of(thing: Thing) -> Sprite {
  :ship   => :ship
  :clock  => :clock
  :trophy => :trophy
  :vase   => :vase
  :teacup => :teacup
}

pub fn Sprite.glyph(self, is_ascii: Bool) -> Str {
  if is_ascii { @ascii } else { @emoji }
}

pub fn Sprite.run(self, is_ascii: Bool, background: u8 = dark_floor) -> Run {
  Run {
    text: @glyph(is_ascii),
    style: Style { color: :numbered(@color), background: :numbered(background), bold: true },
  }
}

pub data Look { glyph: Str, color: u8, background: u8 }

fn Look.new(glyph: Str, color: u8, background: u8) -> Look { Look { glyph, color, background } }

pub fn Look.run(self) -> Run {
  Run {
    text: @glyph,
    style: Style { color: :numbered(@color), background: :numbered(@background) },
  }
}

// What a square is, under whoever or whatever is on it. Each can be told by its glyph alone. It
// looks `lit` while the owner can see it, and otherwise `dark`.
pub table Ground | dark: Look                         | lit: Look {
  wall           | Look("##", wall_gray, wall_gray)   | Look("##", wall_gray, wall_gray)
  shut_door      | Look("[]", 232, door_brown)        | Look("[]", 232, door_brown)
  open_door      | Look("/ ", door_brown, dark_floor) | Look("/.", door_brown, lit_floor)
  secret_gap     | Look("()", 87, dark_gap)           | Look("()", 87, lit_floor)
  known_gap      | Look("><", 203, dark_gap)          | Look("><", 203, lit_floor)
  floor          | Look("  ", wall_gray, dark_floor)  | Look(" .", 143, lit_floor)
  rug            | Look("%%", 177, dark_floor)        | Look("%%", 177, lit_floor)
  basket         | Look("\\/", 174, 52)               | Look("\\/", 174, lit_floor)
  mud            | Look("~~", 137, dark_floor)        | Look("~~", 180, lit_floor)
  low            | Look("--", 180, 94)                | Look("--", 230, 136)
  high           | Look("==", 153, 24)                | Look("==", 195, 32)
}

// Where each room's name is written on the wall, as a column and a row.
table label_position(room: Room) -> (Int, Int) {
  :study       => (4, 0)
  :living_room => (20, 0)
  :bedroom     => (40, 0)
  :hall        => (26, 6)
  :kitchen     => (6, 14)
  :dining_room => (21, 14)
  :garden      => (40, 14)
}

fn is_known_gap(game: Game, spot: Spot) -> Bool {
  spot.tile() == :gap and memory.knows_gap(game.owner.memory, spot)
}

fn sprite_at(game: Game, spot: Spot) -> Sprite? {
  scene = game.scene
  if spot == scene.cat.at { return :cat }
  if spot == game.owner.at {
    return if game.owner.is_asleep { :sleeper } else { :owner }
  }

  if spot == scene.dog.at { return :dog }
  if scene.thing_at(spot) is some(thing) { return sprite_of(thing) }
  if scene.sausages.has(spot) { return :sausage }
  if scene.has_wreck_at(spot) { return :wreck }

  // Prints mustn't hide that a door is shut, or that he knows a gap.
  if scene.is_shut(spot) or is_known_gap(game, spot) { return none }
  if scene.prints.has((:cat, spot)) { return :cat_prints }
  if scene.prints.has((:dog, spot)) { return :dog_prints }
  none
}

fn ground_at(game: Game, spot: Spot) -> Ground {
  match spot.tile() {
    :wall => :wall
    :door if game.scene.is_shut(spot) => :shut_door
    :door => :open_door
    :gap if is_known_gap(game, spot) => :known_gap
    :gap => :secret_gap
    :floor if spot == house.dog_basket => :basket
    :floor if house.rugs.has(spot) => :rug
    :floor => :floor
    :mud => :mud
    :low => :low
    :high => :high
  }
}

// It has the background of lit floor, or of lit furniture.
spec fn Look.is_lit(self) -> Bool { @background is 58 | 136 | 32 }

spec fn keeps_its_colors(scene: Scene, spot: Spot) -> Bool {
  spot.tile() == :wall
    or scene.is_shut(spot)
    or (scene.thing_at(spot) is some(thing) and scene.placement(thing).condition is :teetering(_))
}

fn look_at(game: Game, spot: Spot) -> Look {
  claim if not keeps_its_colors(game.scene, spot) {
    result.is_lit() == game.owner.senses().sees(game.scene, spot)
  }

  scene = game.scene
  ground = ground_at(game, spot)
  look = if game.owner.senses().sees(scene, spot) { ground.lit } else { ground.dark }
  if scene.thing_at(spot) is some(thing) and scene.is_teetering(thing) {
    return Look { ..look, background: teetering_red }
  }

  look
}

pub fn draw(edit frame: Frame, game: Game, is_ascii: Bool) {
  for spot in house.spots {
    look = look_at(game, spot)
    run = if sprite_at(game, spot) is some(sprite) {
      sprite.run(is_ascii, look.background)
    } else {
      look.run()
    }

    frame.put(2 * spot.x, spot.y, run.text, run.style)
  }

  label = Style { color: :numbered(253), background: :numbered(wall_gray) }
  for room in Room.all {
    (column, row) = label_position(room)
    frame.put(column, row, " {room.title} ", label)
  }
}
