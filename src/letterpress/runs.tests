import ./revisions { revise }
import ./samples { approved, blank_run, completed, cut_run, half_printed, new_venue, stack_run }

fn runs_for(order: Order) -> List<Run> {
  stacks = order.work.stacks.map((name, _) => Paper.stack(name))
  allot(order, stacks + [Paper.blank("suite")], order.layouts.keys())
}

test "cards that share a sheet share its run" {
  expect runs_for(approved())
    == [blank_run("suite", ["gold", "navy"], 60), blank_run("menus", ["gold", "navy"], 40)]
}

test "a finished order needs no runs" { expect runs_for(completed()) == [] }

test "only the shortfall is printed, rounded up to whole sheets, in only its own inks" {
  var order = completed()
  order.work.finished["reply"] = 97
  runs = runs_for(order)
  expect runs == [blank_run("suite", ["navy"], 7)]
  expect cards_from(order, runs, "reply") == 4 and cards_from(order, runs, "invitation") == 0
}

test "a stack gets only the passes that it hasn't had" {
  expect runs_for(half_printed("gold")) == [stack_run("rack", ["navy"], 55)]
}

test "a stack that has had every pass only needs cutting" {
  var order = half_printed("gold")
  order.work.stacks["rack"].printed.push("navy")
  expect runs_for(order) == [cut_run("rack", 50)]
}

test "blank paper makes up for a stack that is too small" {
  var order = half_printed("gold")
  order.work.stacks["rack"].sheets = 45
  expect runs_for(order)
    == [stack_run("rack", ["navy"], 45), blank_run("suite", ["gold", "navy"], 20)]
}

test "a stack is left alone if reprinting its spoiled card brings the others too" {
  expect runs_for(revise(half_printed("navy"), [new_venue()]))
    == [blank_run("suite", ["gold", "navy"], 60)]
}

test "a paper that is ranked twice is run once" {
  order = half_printed("gold")
  papers = [Paper.stack("rack"), :blank("suite"), :stack("rack")]
  expect allot(order, papers, order.layouts.keys()) == runs_for(order)
}

test "a yield that outgrows an Int is refused" {
  var order = approved()
  order.layouts["suite"].cards["reply"] = Int.max_value()
  expect cards_from(order, runs_for(order), "reply") fails TooLarge {}
}
