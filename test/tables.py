"""Makes random fault tables for the scripts."""


def make_table(signs_by_fault, check_count, model_count, levels, rng):
    names = [str(number) for number in range(check_count)]
    return {
        "checks": [
            {"name": name, "question": f"Is sign № {name} there?", "difficulty": rng.randrange(levels)}
            for name in names
        ],
        "models": [
            {"name": f"Model {number}", "checks": [name for name in names if number == 0 or rng.random() < 0.7]}
            for number in range(model_count)
        ],
        "faults": [
            {
                "name": f"Fault {number}",
                "signs": [str(sign) for sign in signs],
                "remedy": f"Remedy {rng.randrange(len(signs_by_fault))}.",
            }
            for number, signs in enumerate(signs_by_fault)
        ],
    }


def add_sometimes(table, count, rng):
    """Makes up to this many of each fault's signs show only sometimes."""
    for fault in table["faults"]:
        fault["sometimes"] = rng.sample(fault["signs"], min(count, len(fault["signs"])))
        fault["signs"] = [sign for sign in fault["signs"] if sign not in fault["sometimes"]]
    return table


def add_wording(table, rng):
    """Rewords about half of each model's checks. Many get words that are also another check's, on
    another model or in the table."""
    pool = [check["question"] for check in table["checks"]] + ["Any hum?", "Any hiss?", "Any click?"]
    usual = {check["name"]: check["question"] for check in table["checks"]}
    for model in table["models"]:
        reworded = [name for name in model["checks"] if rng.random() < 0.5]
        kept = {usual[name] for name in model["checks"] if name not in reworded}
        free = [question for question in pool if question not in kept]
        model["wording"] = dict(zip(reworded, rng.sample(free, len(reworded))))
    return table


def largest_table(sign_count, levels, rng):
    """Returns the largest table with `sometimes` that README.md names."""
    table = make_table([rng.sample(range(80), sign_count) for _ in range(300)], 80, 1, levels, rng)
    return add_sometimes(table, 6, rng)
