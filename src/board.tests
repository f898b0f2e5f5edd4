// These tests draw the map on every turn of random days, and read it back as a player would.
import extra/tui { Color }
import ./days { random_day, random_hiding_day, random_later_day }
import ./fixtures { dog_basket }
import ./squares { Square, dark_basket, dark_gap, lit_floor }

fn drawn(game: Game, is_ascii: Bool) -> Map<Spot, Square> {
  var frame = Frame.new((columns, house.height))
  draw(edit frame, game, is_ascii)
  squares.of(frame.runs())
}

// A square's background while he can't see it, and while he can.
fn backgrounds(game: Game, spot: Spot) -> (Color, Color) {
  scene = game.scene
  if scene.thing_at(spot) is some(thing) and scene.placement(thing).condition is :teetering(_) {
    return (:numbered(160), :numbered(160))
  }

  match spot.tile() {
    :wall => (:numbered(240), :numbered(240))
    :door if not scene.open_doors.has(spot) => (:numbered(179), :numbered(179))
    :floor if spot == dog_basket => (dark_basket, lit_floor)
    :door | :floor | :mud => (:numbered(233), lit_floor)
    :gap => (dark_gap, lit_floor)
    :low => (:numbered(94), :numbered(136))
    :high => (:numbered(24), :numbered(32))
  }
}

test "all but walls, shut doors and what's teetering are lit exactly when he can see them" {
  set_time_limit(120s)
  var views = Set<(Spot, Bool)>()
  for seed in 0..4 {
    for day in [
      random_day(u64(seed)),
      random_later_day(u64(5 * seed)),
      random_hiding_day(u64(seed)),
    ] {
      for game in day.shown {
        map = drawn(game, is_ascii: seed % 2 == 0)
        expect map.size == house.spots.size
        for spot, square in map {
          (dark, lit) = backgrounds(game, spot)
          is_seen = game.owner.senses().sees(game.scene, spot)
          expect (spot, square.background) == (spot, if is_seen { lit } else { dark })
          if lit != dark { views.add((spot, is_seen)) }
        }
      }
    }
  }

  // Each square that she can stand on was drawn both lit and dark.
  expect views.size == 2 * house.spots.count(spot => spot.tile() != :wall)
}

test "only a person, a pet or a sausage hides that a gap is known, or that a door is shut" {
  set_time_limit(120s)

  // Chance seldom leaves prints in those, so most of these days start with muddy paws.
  openings: List<Text> = ["", "h 5j 5l 5j 3l 3h", "65. h 5j 5l 5j 3l 3h", "85. h 5j 9l 3k"]
  var under_prints = Set<Text>()
  for seed in 0..12 {
    is_ascii = seed % 8 < 4
    noon = Game.starting_on(if seed < 8 { :friday } else { :saturday })
    for game in random_day(u64(seed), openings[seed % 4], noon).shown {
      (scene, map) = (game.scene, drawn(game, is_ascii))
      for spot in house.gaps + house.doors {
        if [scene.cat.at, scene.dog.at, game.owner.at].has(spot) { continue }

        has_prints = scene.prints.has((:cat, spot))
        glyph = if scene.sausages.has(spot) {
          Sprite.sausage.glyph(is_ascii)
        } else if spot.tile() == :door {
          if scene.open_doors.has(spot) { continue }
          "[]"
        } else if memory.knows_gap(game.owner.memory, spot) {
          "><"
        } else if has_prints {
          Sprite.cat_prints.glyph(is_ascii)
        } else {
          "()"
        }

        expect map.get(spot)?.glyph == glyph
        if has_prints { under_prints.add(glyph) }
      }
    }
  }

  expect ["[]", "><", ":.", "∴ "].all(glyph => under_prints.has(glyph))
}
