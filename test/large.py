#!/usr/bin/env python3
"""Quotes a very large wedding with the built program, where each guest has their own place card."""
import json
import os
import subprocess
import time


def place_cards(guests, shared_tag):
    """Ten guests share each sheet. Each sheet has had its gold pass, and is waiting for its navy."""
    wording, cards, layouts, plates, stacks = {"venue": "The Old Mill"}, {}, {}, [], {}
    venue = {"phrase": "venue", "ink": "navy"}
    for first in range(0, guests, 10):
        name = f"sheet {first // 10}"
        layouts[name] = {"cards": {}, "plate_price": 60, "sheet_price": 2}
        plates += [{"layout": name, "ink": ink} for ink in ("gold", "navy")]
        stacks[name] = {"layout": name, "sheets": 6, "printed": ["gold"]}
        for guest in (f"guest {number}" for number in range(first, first + 10)):
            wording[guest] = guest.title()
            cards[guest] = {"ordered": 1, "lines": [{"phrase": guest, "ink": "gold"}, venue]}
            layouts[name]["cards"][guest] = 1

    # A card that is on every layout links them all, which is the planner's hardest case.
    if shared_tag:
        cards["tag"] = {"ordered": len(layouts), "lines": [venue]}
        for layout in layouts.values():
            layout["cards"]["tag"] = 1

    spoilage = {"setup_sheets": 5, "percent": 0}
    press = {"setup_price": 40, "impression_price": 1, "spoilage": spoilage}
    work = {"plates": plates, "stacks": stacks}
    return {"wording": wording, "cards": cards, "layouts": layouts, "press": press, "work": work}


def run_quote(label, order, changes):
    for name, value in ("order", order), ("changes", changes):
        with open(name, "w") as file:
            json.dump(value, file)

    started = time.monotonic()
    command = [os.environ["PROGRAM"], "order", "changes", "--show", "json"]
    quote = json.loads(subprocess.check_output(command))
    print(f"{label}: {time.monotonic() - started:.2f} s")
    return quote


def check(guests, shared_tag):
    changes = [
        {"change": "reword", "phrase": "venue", "text": "Harbor House"},
        {"change": "reword", "phrase": "guest 7", "text": "Dr. Seven"},
    ]
    label = f"{guests} guests, shared tag {shared_tag}"
    quote = run_quote(label, place_cards(guests, shared_tag), changes)

    # Every navy plate is remade. One sheet also needs a gold plate, a setup and 11 printed sheets.
    assert len(quote["remade_plates"]) == guests // 10 + 1
    assert quote["price"] == guests // 10 * 60 + 60 + 40 + 11 * (2 + 1), quote["price"]
    assert all(card["planned"] == card["ordered"] for card in quote["cards"].values())


def check_approved_runs(guests):
    """Adds cards on two layouts, where a fresh plan without the date is dearer than the approved."""
    order = place_cards(guests, shared_tag=False)
    order["wording"].update(date="June 12", dinner="Trout")
    date, dinner = ({"phrase": phrase, "ink": "gold"} for phrase in ("date", "dinner"))
    venue = {"phrase": "venue", "ink": "navy"}
    order["cards"].update(
        invitation={"ordered": 40, "lines": [venue, date]},
        reply={"ordered": 150, "lines": [venue]},
        menu={"ordered": 60, "lines": [venue, dinner]},
    )
    order["layouts"].update(
        suite={"cards": {"reply": 2, "menu": 2}, "plate_price": 55, "sheet_price": 3},
        menus={"cards": {"invitation": 2, "reply": 1, "menu": 3}, "plate_price": 55, "sheet_price": 2},
    )

    changes = [{"change": "reword", "phrase": "date", "text": ""}]
    quote = run_quote(f"{guests} guests, approved runs", order, changes)
    fresh = run_quote(f"{guests} guests, fresh plan", quote["revised"], [])
    assert quote["price"] == 0, quote["price"]
    assert quote["plan"]["cost"]["total"] == quote["already_covered"] < fresh["already_covered"]


def check_guest_list(guests):
    """Every tenth guest cancels, and a late one takes spare room on each sheet."""
    changes = []
    for first in range(0, guests, 10):
        late = f"late guest {first // 10}"
        lines = [{"phrase": late, "ink": "navy"}]
        add = {"card": late, "ordered": 1, "wording": {late: late.title()}, "lines": lines}
        changes.append({"change": "add", **add, "layout": f"sheet {first // 10}", "copies": 1})
        changes.append({"change": "recount", "card": f"guest {first}", "ordered": 0})

    order = {**place_cards(guests, shared_tag=False), "handling_fee": 25}
    quote = run_quote(f"{guests} guests, new list", order, changes)

    # The navy pass is still to come, so each sheet needs only its navy plate remade.
    assert quote["handling_fee"] == 25, quote["handling_fee"]
    assert quote["price"] == guests // 10 * 60 + 25, quote["price"]
    assert len(quote["cards"]) == guests + guests // 10
    assert all(card["planned"] == 1 for card in quote["cards"].values())


def check_extra_cards(guests):
    """Four guests take an extra place card and one cancels, which is the most planning there is."""
    order = place_cards(guests, shared_tag=False)
    changes = [
        {"change": "reword", "phrase": "venue", "text": "Harbor House"},
        {"change": "recount", "card": "guest 1", "ordered": 0},
    ]
    for number in range(4):
        guest = f"guest {number * 10}"
        order["layouts"][f"sheet {number}"]["cards"][guest] = 2
        changes.append({"change": "recount", "card": guest, "ordered": 2})

    quote = run_quote(f"{guests} guests, extra cards", order, changes)
    assert quote["price"] == guests // 10 * 60, quote["price"]


def check_cutting(guests):
    """Half of each sheet's cards are gold and half are navy, and each half is ready on a stack."""
    order = place_cards(guests, shared_tag=False)
    for number, card in enumerate(order["cards"].values()):
        card["lines"] = [card["lines"][number % 2]]

    for name, stack in list(order["work"]["stacks"].items()):
        order["work"]["stacks"][f"{name}, navy"] = {**stack, "printed": ["navy"]}

    changes = [{"change": "recount", "card": "guest 0", "ordered": 2}]
    quote = run_quote(f"{guests} guests, cutting", order, changes)
    assert quote["already_covered"] == quote["plan"]["cost"]["total"] == 0, quote["plan"]["cost"]


if __name__ == "__main__":
    check(5000, shared_tag=False)
    check(300, shared_tag=True)
    check_approved_runs(5000)
    check_guest_list(5000)
    check_extra_cards(2500)
    check_cutting(2500)
