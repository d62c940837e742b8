"""Prints random WHERE clauses, each with SQLite's answer for every row of a small table.

    python3 ask_sqlite.py > sqlite_answers.txt

The rows, and their order, have to match those in reference.tests.
"""
import itertools
import random
import sqlite3

VALUES = {
    "price": [None, -0.5, 19.99, 20],
    "rating": [None, 0, 4, 4.5],
    "stock": [None, -1, 0, 20],
}
CONSTANTS = {
    "price": ["-.5", "0.05", "19.99", "20.00", "4.5"],
    "rating": ["0", "0.4", "4.", "4.50", "20"],
    "stock": ["-1", "0", "4", "020", "20.0"],
}
LETTERS = {1: "T", 0: "F", None: "?"}
rng = random.Random(1)


def constant(column):
    return "NULL" if rng.random() < 0.1 else rng.choice(CONSTANTS[column])


def test():
    column = rng.choice(list(VALUES))
    maybe_not = rng.choice(["", "NOT "])
    match rng.randrange(10):
        case 0:
            return rng.choice(["TRUE", "FALSE"])
        case 1:
            return f"{column} IS {maybe_not}NULL"
        case 2 | 3:
            return f"{column} {maybe_not}BETWEEN {constant(column)} AND {constant(column)}"
        case 4:
            choices = ", ".join(constant(column) for _ in range(rng.randint(1, 3)))
            return f"{column} {maybe_not}IN ({choices})"
    operator = rng.choice(["=", "<>", "!=", "<", "<=", ">", ">="])
    return f"{column} {operator} {constant(column)}"


def part(depth):
    text = f"({clause(depth - 1)})" if depth > 0 and rng.random() < 0.3 else test()
    return rng.choice(["", "", "", "NOT ", "NOT NOT "]) + text + rng.choice([""] * 5 + [" IS NOT TRUE"])


# AND and OR are mixed with no parentheses, so that each side has to apply its own precedence.
def clause(depth):
    text = part(depth)
    for _ in range(rng.randrange(3)):
        text += rng.choice([" AND ", " OR "]) + part(depth)
    return text


database = sqlite3.connect(":memory:")
database.execute("CREATE TABLE products (price REAL, rating REAL, stock INTEGER)")
database.executemany("INSERT INTO products VALUES (?, ?, ?)", itertools.product(*VALUES.values()))
for _ in range(120):
    text = clause(depth=1)
    answers = database.execute(f"SELECT {text} FROM products ORDER BY rowid")
    print("".join(LETTERS[answer] for (answer,) in answers), text)
