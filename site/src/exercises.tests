table answer(topic: Topic) -> Str {
  :every_price     => "rating >= 4 AND price IS NOT NULL"
  :de_morgan       => "price <= 50 AND (rating >= 3 OR stock = 0)"
  :factoring       => "stock > 0 AND (price < 15 OR rating >= 4.5)"
  :boundary        => "price >= 10 AND rating <= 4"
  :everything_else => "price <= 20 OR price IS NULL OR stock <= 0 OR stock IS NULL"
  :otherwise       => "stock = 0 OR (rating < 2 AND stock IS NOT NULL)"
  :not_in          => "FALSE"
  :tangle          => "stock > 0 AND (price IS NOT NULL OR rating >= 4)"
  :sandbox         => ""
}

expect all_exercises.map(exercise => exercise.topic) == Topic.all

test "each exercise starts unsolved, and has an answer" {
  for exercise in all_exercises.filter(it => it.topic != :sandbox) {
    expect not exercise.is_solved_by(exercise.start.latest.filter)
    expect exercise.is_solved_by(parse(answer(exercise.topic), shop))
  }
}

test "no exercise is solved by copying its original" {
  for exercise in all_exercises { expect not exercise.is_solved_by(exercise.start.original) }
}

test "no goal leaves more room than the exercise's answer takes" {
  for exercise in all_exercises {
    for goal in exercise.goals {
      tighter: Goal = match goal {
        :no_negations => continue
        :most_tests(limit) => :most_tests(limit - 1)
        :most_constants(limit) => :most_constants(limit - 1)
      }

      expect not tighter.is_met_by(parse(answer(exercise.topic), shop))
    }
  }
}
