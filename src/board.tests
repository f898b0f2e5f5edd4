// These tests read the map back as a player would.
import extra/tui { Color }
import ./days { hiding_day, later_day, random_day }
import ./fixtures { bedroom_rug, dog_basket, garden_gap, kitchen_gap, living_room_rug, study_gap }
import ./plays
import ./screens { screen_after }
import ./squares { Square }
import ./weekday { Weekday }

// A square's background while he can't see it, and while he can.
fn backgrounds(game: Game, spot: Spot) -> (Color, Color) {
  scene = game.scene
  if scene.thing_at(spot) is some(thing) and scene.placement(thing).condition is :teetering(_) {
    return (:numbered(160), :numbered(160))
  }

  match spot.tile() {
    :wall => (:numbered(240), :numbered(240))
    :door if not scene.open_doors.has(spot) => (:numbered(179), :numbered(179))
    :floor if spot == dog_basket => (squares.dark_basket, squares.lit_floor)
    :door | :floor | :mud => (:numbered(233), squares.lit_floor)
    :gap => (squares.dark_gap, squares.lit_floor)
    :low => (:numbered(94), :numbered(136))
    :high => (:numbered(24), :numbered(32))
  }
}

test "the cat starts on the sofa, in emoji or in ASCII" {
  expect screen_after("").shows("--@@--")
  expect screen_after("", is_ascii: false).shows("--🐈--")
}

test "a thing that's knocked off leaves a wreck" {
  to_the_edge = "h 5j h j 2. 3h"  // She waits for the dog to get out of the way.
  expect screen_after(to_the_edge).shows("Va vase!")
  expect screen_after(to_the_edge + "h").shows("**--@@--")
  expect screen_after(to_the_edge + "h").shows("Va vase    CRASH!")
}

test "dots mark the floor that he can see" {
  expect screen_after("").shows("##            ## . . . . . .%% . . .##            ##")
}

test "no square is lit while he naps" {
  screen = screen_after("140.")
  expect screen.time() == "2:20" and screen.square(Spot(22, 3)).glyph == "Zz"

  game = plays.game_after("140.")
  for spot in house.spots {
    (dark, _) = backgrounds(game, spot)
    expect (spot, screen.square(spot).background) == (spot, dark)
  }
}

test "a door that's shut over prints still looks shut" {
  expect screen_after(plays.trophy_job + "15.").shows("hall ######[]###")
}

test "a gap that he knows is lit while he can see it, even with her in it" {
  noon = Game.starting_on(:saturday)
  beside = screen_after("k 5h 5.", noon)
  expect beside.time() == "12:11"
  expect beside.square(study_gap) == Square { glyph: "><", background: squares.lit_floor }
  expect beside.square(kitchen_gap) == Square { glyph: "><", background: squares.dark_gap }
  expect beside.square(garden_gap) == Square { glyph: "><", background: squares.dark_gap }

  inside = screen_after("k 5h 5. l", noon)
  expect inside.time() == "12:12" and inside.shows("He can see you.")
  expect inside.square(study_gap) == Square { glyph: "@@", background: squares.lit_floor }
}

test "her prints show in a gap only until he knows it" {
  through_the_mud = "h 5j 5l 5j 3l 3h"
  (script, time, glyph, background) = each(
    ("65." + through_the_mud, "1:27", "><", squares.dark_gap),
    (through_the_mud + "24.", "12:46", ":.", squares.dark_gap),
    (through_the_mud + "25.", "12:47", "><", squares.lit_floor),
  )
  screen = screen_after(script)
  expect screen.time() == time and screen.square(garden_gap) == Square { glyph, background }
  expect screen.shows("He now knows about the gap") == (glyph == "><")
}

test "a sausage is drawn over a gap that he knows" {
  screen = screen_after("h 5j 8h 3j 4l 3j 2h 5l d l", Game.starting_on(:saturday))
  expect screen.time() == "12:33" and screen.square(kitchen_gap).glyph == "c>"
}

test "the dog's basket is lit while he can see it" {
  (script, time, background) = each(
    ("h 5j 8h 3j 5l", "12:22", squares.dark_basket),
    ("h 5j 8h 3j 5l 175.", "3:17", squares.lit_floor),
  )
  screen = screen_after(script)
  expect screen.time() == time and screen.square(dog_basket) == Square { glyph: "@@", background }
  expect screen.shows("He can see you.") == (background == squares.lit_floor)
}

test "both rugs are on the map every day, in a color of their own" {
  screen = screen_after("", Game.starting_on(each(Weekday.all)), is_ascii: each(true, false))
  expect screen.square(living_room_rug).glyph == "%%" and screen.square(bedroom_rug).glyph == "%%"

  runs = screen.runs.flat_map(row => row)
  [in_his_sight, elsewhere] = runs.filter(run => run.text == "%%").reversed() else panic("two rugs")
  expect runs.filter(run => run.style.color == elsewhere.style.color) == [elsewhere, in_his_sight]
  expect in_his_sight.style.background == Ground.floor.lit.run().style.background
  expect elsewhere.style.background == Ground.floor.dark.run().style.background
}

test "whoever or whatever is on a rug's square is drawn instead" {
  (script, day, glyphs): (Text, Weekday, List<Text>) = each(
    ("3j 3l", :friday, ["@@", "%%"]),
    ("3j 3l h", :friday, ["%%", "%%"]),
    (plays.sausage_on_the_rug + "h", :friday, ["c>", "%%"]),
    (plays.sausage_on_the_rug + "4h 3j h 10. 4h", :friday, ["dd", "%%"]),
    ("85. h 5j 9l 5k 2l h", :friday, ["%%", ":."]),
    ("60. 3l j 2j", :saturday, ["**", "%%"]),
  )
  screen = screen_after(script, Game.new(day))
  expect [living_room_rug, bedroom_rug].map(spot => screen.square(spot).glyph) == glyphs
}

// The rest of this file draws the map on every turn of random days.

fn drawn(game: Game, is_ascii: Bool) -> Map<Spot, Square> {
  var frame = Frame.new((columns, house.height))
  draw(edit frame, game, is_ascii)
  squares.of(frame.runs())
}

test "all but walls, shut doors and what's teetering are lit exactly when he can see them" {
  set_time_limit(120s)
  var views = Set<(Spot, Bool)>()
  for seed in 0..4 {
    for recipe in [random_day(seed), later_day(5 * seed), hiding_day(seed)] {
      for game in recipe.play().shown {
        map = drawn(game, is_ascii: seed % 2 == 0)
        expect map.size == house.spots.size
        for spot, square in map {
          (dark, lit) = backgrounds(game, spot)
          is_seen = game.owner.senses().sees(game.scene, spot)
          expect (spot, square.background) == (spot, if is_seen { lit } else { dark })
          if lit != dark { views.add((spot, is_seen)) }
        }
      }
    }
  }

  // Each square that she can stand on was drawn both lit and dark.
  expect views.size == 2 * house.spots.count(spot => spot.tile() != :wall)
}

test "only a person, a pet or a sausage hides that a gap is known, or that a door is shut" {
  set_time_limit(120s)

  // Chance seldom leaves prints in those, so most of these days start with muddy paws.
  openings: List<Text> = ["", "h 5j 5l 5j 3l 3h", "65. h 5j 5l 5j 3l 3h", "85. h 5j 9l 3k"]
  var under_prints = Set<Text>()
  for seed in 0..12 {
    is_ascii = seed % 8 < 4
    noon = Game.starting_on(if seed < 8 { :friday } else { :saturday })
    for game in random_day(seed, openings[seed % 4], noon).play().shown {
      (scene, map) = (game.scene, drawn(game, is_ascii))
      for spot in house.gaps + house.doors {
        if [scene.cat.at, scene.dog.at, game.owner.at].has(spot) { continue }

        has_prints = scene.prints.has((:cat, spot))
        glyph = if scene.sausages.has(spot) {
          Sprite.sausage.glyph(is_ascii)
        } else if spot.tile() == :door {
          if scene.open_doors.has(spot) { continue }
          "[]"
        } else if memory.knows_gap(game.owner.memory, spot) {
          "><"
        } else if has_prints {
          Sprite.cat_prints.glyph(is_ascii)
        } else {
          "()"
        }

        expect map.get(spot)?.glyph == glyph
        if has_prints { under_prints.add(glyph) }
      }
    }
  }

  expect ["[]", "><", ":.", "∴ "].all(glyph => under_prints.has(glyph))
}
