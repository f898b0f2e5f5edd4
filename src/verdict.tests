import ./fixtures { at }
import ./memory { Fact }

const table_end = Spot(8, 8)
const beside = Spot(9, 8)
const far_away = Spot(23, 12)

// The vase falls on turn 50, and he examines it on turn 60.
fn vase_verdict(observations: [Observation]) -> Verdict {
  memory = observations + [at(50, :heard_crash(:vase)), at(60, :saw_wreck(:vase, table_end))]
  judge(memory.sorted_by(seen => seen.turn), :vase) else panic("he has examined it")
}

fn conclusion(observations: [Observation]) -> Conclusion { vase_verdict(observations).conclusion }

test "there's no verdict until he has examined that wreck" {
  expect judge([at(50, :heard_crash(:vase)), at(60, :saw_wreck(:ship, Spot(2, 1)))], :vase) is none
}

test "he blames the only pet without an alibi, and an accident if both have one" {
  (cat_away, dog_away) = (at(49, :saw(:cat, far_away)), at(51, :saw(:dog, far_away)))
  expect conclusion([cat_away]) == :blames(:dog) and conclusion([dog_away]) == :blames(:cat)
  expect conclusion([cat_away, dog_away]) == :accident
}

test "when neither has an alibi, prints at the scene decide" {
  (cat_prints, dog_prints) = (at(60, :saw_prints(:cat, beside)), at(60, :saw_prints(:dog, beside)))
  expect conclusion([dog_prints]) == :blames(:dog) and conclusion([cat_prints]) == :blames(:cat)
  expect conclusion([]) == :undecided and conclusion([cat_prints, dog_prints]) == :undecided
}

test "prints count only if they're within two squares, in that room, when he examines it" {
  expect conclusion([at(60, :saw_prints(:dog, Spot(10, 8)))]) == :blames(:dog)
  expect conclusion([at(60, :saw_prints(:dog, each(Spot(11, 8), Spot(8, 10))))]) == :undecided
  expect conclusion([at(20, :saw_prints(:dog, beside))]) == :undecided
}

test "prints don't undo an alibi" {
  expect conclusion([at(49, :saw(:cat, far_away)), at(60, :saw_prints(:cat, beside))])
    == :blames(:dog)
}

test "having been seen to nudge it counts like prints, and being seen to knock it off counts more" {
  dog_prints = at(60, :saw_prints(:dog, beside))
  expect conclusion([at(each(10, 50), :saw_nudge(:cat, :vase)), dog_prints]) == :undecided
  expect conclusion([at(10, :saw_nudge(:cat, :ship)), dog_prints]) == :blames(:dog)
  expect conclusion([at(50, :saw_knock_off(:cat, :vase)), dog_prints]) == :blames(:cat)
}

test "seeing that a pet was out of reach outweighs its prints and nudges, for that thing alone" {
  marks = [at(10, :saw_nudge(:cat, :vase)), at(60, :saw_prints(:cat, beside))]
  expect conclusion(marks + [at(50, :saw_out_of_reach(:cat, :vase))]) == :blames(:dog)
  expect conclusion(marks + [at(50, :saw_out_of_reach(:cat, :clock))]) == :blames(:cat)
}

test "the evidence has what he used, in order, and nothing else" {
  (stale, last, prints) =
    (at(3, :saw(:cat, beside)), at(49, :saw(:cat, far_away)), at(60, :saw_prints(:dog, beside)))
  verdict = vase_verdict([stale, last, prints])
  expect verdict.evidence() == [last, verdict.crash, prints, verdict.wreck]
}
