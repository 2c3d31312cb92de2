import ../recipe { Spoons }

fn chosen(oil: Spoons, vinegar: Spoons, mustard: Spoons) -> Choice {
  Choice { recipe: Recipe { oil, vinegar, mustard } }
}

fn left_out(oil: Spoons, vinegar: Spoons, mustard: Spoons) -> Choice {
  Choice { ..chosen(oil, vinegar, mustard), is_in: false }
}

fn objection_to(a: Choice, b: Choice, c: Choice, d: Choice) -> Objection? {
  Plan { choices: [a, b, c, d] }.objection()
}

test objection_to {
  chosen(6, 2, 0), chosen(6, 2, 1), chosen(6, 2, 2), chosen(3, 1, 0)       => none
  chosen(6, 2, 0), chosen(6, 2, 1), chosen(6, 2, 2), chosen(6, 2, 1)       => :alike(1, 3)
  chosen(0, 4, 0), chosen(6, 2, 1), chosen(6, 2, 2), chosen(6, 2, 4)       => :needs_oil(0)
  chosen(6, 2, 0), chosen(6, 2, 1), chosen(6, 0, 2), chosen(6, 2, 4)       => :needs_vinegar(2)
  left_out(6, 2, 1), chosen(6, 2, 1), left_out(0, 0, 0), chosen(6, 2, 4)   => none
  left_out(6, 2, 0), chosen(6, 2, 1), left_out(6, 2, 2), left_out(6, 2, 4) => :too_few_jars
}

test "a copy reaches a jar that's left out, and leaves it out" {
  var plan = Plan {
    choices: [chosen(1, 1, 0), chosen(6, 2, 1), left_out(0, 0, 0), chosen(4, 4, 4)],
  }

  plan.copy_to_all(1)
  expect plan.choices == [chosen(6, 2, 1), chosen(6, 2, 1), left_out(6, 2, 1), chosen(6, 2, 1)]
}
