// The exercises, and the sandbox that follows them.
import json { Json }
import ./bench { Bench }
import ./checker { Pair }
import ./conditions { Condition }
import ./goals { Goal }
import ./meaning { pass_the_same_rows }
import ./parser { parse }
import ./tables { shop }

pub type Topic =
  | every_price
  | de_morgan
  | factoring
  | boundary
  | everything_else
  | otherwise
  | not_in
  | tangle
  | sandbox

pub Topic is Json

pub data Exercise {
  topic: Topic,
  title: Text,
  story: Text,
  start: Bench,
  goals: List<Goal> = [],
  hint: Text = "",
  lesson: Text = "",
}

pub fn Exercise.is_solved_by(self, rewrite: Condition) -> Bool {
  // A wrong rewrite never gets the credit, and a right one always does if it meets the other goals.
  // The sandbox has none, and is never solved.
  spec meets_goals = not @goals.is_empty() and every goal in @goals { goal.is_met_by(rewrite) }
  claim result == (meets_goals and pass_the_same_rows(shop, @start.original, rewrite))

  if @goals.is_empty() or not @goals.all(goal => goal.is_met_by(rewrite)) { return false }
  Pair { table: shop, original: @start.original, rewrite }.check().is_equivalent()
}

fn untouched(original: Str) -> Bench { attempt(original, original) }

fn attempt(original: Str, rewrite: Str) -> Bench {
  Bench(parse(original, shop), parse(rewrite, shop))
}

pub fn Topic.exercise(self) -> read Exercise { all_exercises[Int(self)] }

pub fn Topic.next(self) -> Topic { Topic.all.get(Int(self) + 1) else :sandbox }

const all_exercises: List<Exercise> = [
  Exercise {
    topic: :every_price,
    title: "Every price",
    story: "“Every price is either up to 20 or over it,” said a colleague, and deleted that part of "
      + "the filter. Now extra products turn up. Mend the rewrite.",
    start: attempt("rating >= 4 AND (price <= 20 OR price > 20)", "rating >= 4"),
    goals: [:most_tests(2)],
    hint: "Open the ⋮ menu on the rewrite, and add a test with AND. Which comparison is true of "
      + "every price that's there?",
    lesson: "“A or not A” isn't always true in SQL. It's a roundabout way to say IS NOT NULL.",
  },
  Exercise {
    topic: :de_morgan,
    title: "Push the NOT",
    story: "This filter says which products the shop doesn't want. Make it say which ones it does.",
    start: untouched("NOT (price > 50 OR (rating < 3 AND NOT stock = 0))"),
    goals: [:no_negations],
    hint: "Click a NOT on the rewrite, and pick one of its safe rewrites. Watch AND and OR change places.",
    lesson: "De Morgan's laws survive NULL, because NOT leaves UNKNOWN as it is.",
  },
  Exercise {
    topic: :factoring,
    title: "Say it once",
    story: "Bargains that are in stock, or favorites that are in stock. The filter repeats itself.",
    start: untouched("(stock > 0 AND price < 15) OR (rating >= 4.5 AND stock > 0)"),
    goals: [:most_tests(3)],
    hint: "Both branches of the OR share a test. Click the OR.",
    lesson: "Factoring and distributing work with three truth values just as they do with two.",
  },
  Exercise {
    topic: :boundary,
    title: "On the edge",
    story: "Someone pushed this NOT inward by hand, and for once NULL isn't to blame.",
    start: attempt("NOT (price < 10 OR rating > 4)", "price > 10 AND rating < 4"),
    goals: [:no_negations],
    hint: "Look at where the counterexample sits on the number lines. Is 10 less than 10?",
    lesson: "The opposite of < is >=. That's why the lab tries the constants themselves.",
  },
  Exercise {
    topic: :everything_else,
    title: "All the rest",
    story: "The shop window has the products over 20 that are in stock. The original lists all the "
      + "rest, but a plain NOT loses some of them.",
    start: attempt("(price > 20 AND stock > 0) IS NOT TRUE", "NOT (price > 20 AND stock > 0)"),
    goals: [:no_negations],
    hint: "Press “From original”, and then push IS NOT TRUE inward until it's gone.",
    lesson: "A filter and its NOT don't split a table in two. The UNKNOWN rows are in neither half.",
  },
  Exercise {
    topic: :otherwise,
    title: "Otherwise",
    story: "“If the stock isn't 0, there's no need to check that it isn't 0.” That works in an "
      + "if-else, but not here. Find out what the second check was for.",
    start: attempt("stock = 0 OR (stock <> 0 AND rating < 2)", "stock = 0 OR rating < 2"),
    goals: [:most_constants(2)],
    hint: "IS NULL and IS NOT NULL need no constant. Put one of them beside rating < 2.",
    lesson: "A test that isn't TRUE needn't be FALSE, so its opposite may still have work to do.",
  },
  Exercise {
    topic: :not_in,
    title: "NOT IN",
    story: "This is stock NOT IN (0, NULL), spelled out. It looks as if it keeps whatever is in "
      + "stock. What does it really keep?",
    start: attempt("stock NOT IN (0, NULL)", "stock <> 0"),
    goals: [:most_tests(1), :most_constants(0)],
    hint: "Look for a T on the left of any tile in the map. The column menu has more than columns.",
    lesson: "One NULL in a NOT IN list, and no row can ever pass.",
  },
  Exercise {
    topic: :tangle,
    title: "The tangle",
    story: "This filter has been patched for years. Use all that you've learned, and boil it down.",
    start: untouched(
      "NOT ((price >= 30 OR stock <= 0) AND (rating < 4 OR stock <= 0)) OR (stock > 0 AND price >= 30)"
    ),
    goals: [:no_negations, :most_tests(3)],
    hint: "Push every NOT in, merge the groups, and factor. What's left has the first exercise in it.",
    lesson: "Safe rewrites do the heavy lifting. For the last step, ask what happens to NULL.",
  },
  Exercise {
    topic: :sandbox,
    title: "Sandbox",
    story: "Build any filter as the original. The rewrite follows it until you change the rewrite, "
      + "by a safe rewrite or a free edit.",
    start: untouched("NOT (price > 20 AND (rating < 3 OR stock = 0))"),
  },
]
