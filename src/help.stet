// The page that opens the game and explains it.
import extra/term_ui as ui
import extra/tui { Run, Style }
import ./board { Ground, Look, Sprite }
import ./house { Thing }

const story = """
  Break all five precious things by six o'clock, and be in the clear for every one. Walk into a thing to nudge it. At an edge it teeters, and then it falls.
  """

const reasoning = """
  After a crash your owner thinks of where he last saw each pet, and where he saw it next. He clears a pet if the shortest route he knows takes more turns than it had, or if, as the thing fell, he could see every square that the pet could reach it from, and the pet was on none. He can't tell if you're under a rug. If he can clear neither, he looks for prints. A doubt is a loss.
  """

const weekend = """
  Win Friday, and n starts Saturday and then Sunday, with the things in new places and his chores in a new order. Accidents puzzle him, so each night he searches every room where he judged one, and finds its gaps. He keeps every gap that he knows all weekend, and nothing else. The map marks those as ><. At a report, r asks whether to lose that day, and a second r replays it. At noon, u goes back to the day before. Nothing is saved, but --day saturday or --day sunday starts there, with every gap known.
  """

const sidebar_tip = "As things stand, \"alibi for 5\" clears you of a crash in the next 5 turns."

const tricks: List<Text> = [
  "At first he knows no gap in the walls. Don't be seen in one, or at a wreck.",
  "A meow tells him where you are from ten squares away, even through walls.",
  "The dog comes for a dropped sausage, if you've opened the doors. As he eats, his tail sweeps off whatever teeters on a low table right beside him.",
  "Your owner slams doors, which shakes off whatever teeters within four squares. But if he sees a thing teetering, he puts it right.",
  "Step onto a rug, and he can't see you or what you do. The dog can't hide.",
  "Mud leaves prints, the dog's too. Wait a turn to wash your paws.",
]

pub fn show(is_ascii: Bool) {
  ui.scroll("help", () => {
    ui.text(story)
    ui.label("")
    ui.text(reasoning)
    ui.label("")
    for trick in tricks {
      ui.row(() => {
        ui.label("- ", width: :fixed(2))
        ui.text(trick, width: :fill)
      })
    }

    ui.text(sidebar_tip)
    ui.label("")
    legend(is_ascii)
    ui.label("")
    ui.text(weekend)
  })
}

fn legend(is_ascii: Bool) {
  cast: List<(Sprite, Str)> = [
    (:cat, "you"),
    (:owner, "owner"),
    (:dog, "dog"),
    (:sausage, "sausage"),
    (:cat_prints, "your prints"),
    (:dog_prints, "his prints"),
  ]
  ui.styled_text(cast.flat_map(((sprite, name)) => entry(sprite.run(is_ascii), name)))
  ui.styled_text(
    Thing.all.flat_map(thing => entry(board.sprite_of(thing).run(is_ascii), thing.name))
      + entry(Ground.rug.dark.run(), "rug")
  )

  looks: List<(Look, Str)> = [
    (Ground.low.dark, "low"),
    (Ground.high.dark, "high (climb from low)"),
    (Ground.secret_gap.dark, "gap"),
    (Ground.mud.dark, "mud"),
    (Ground.shut_door.dark, "door"),
    (Ground.floor.lit, "in his sight"),
  ]
  ui.styled_text(looks.flat_map(((look, name)) => entry(look.run(), name)))
}

fn entry(symbol: Run, name: Str) -> List<Run> { [symbol, Run { text: " {name}  " }] }
