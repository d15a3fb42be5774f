import ./guide { example_plan }

// The villages that are kept, and what's said.
fn salvaged(saved: Str) -> Text {
  found = salvage(saved)
  (found.plans.keys().map(village => Text(village.name)) + found.notices()).join(" ")
}

test salvaged {
  `{"plans": [ [ "jorobas", 1 ], [ "caleta", {} ] ]}` => "caleta The saved plan for Las Jorobas couldn't be read."
  `{"plans":[["jorobas"],["caleta",{}]]}`   => "caleta The saved plan for Las Jorobas couldn't be read."
  `{"plans":[["jorobas",{],["caleta",{}]]}` => "caleta The saved plan for Las Jorobas couldn't be read."
  `{"plans":[["caleta",{}],["jorobas",{"ne` => "caleta The saved plan for Las Jorobas couldn't be read. Your saved plans couldn't be read."
  `{"plans":[["atlantis",{}],["caleta",{}]]}` => "caleta Your saved plans couldn't be read."
  `{"plans":[7,["caleta",{}]]}`             => "caleta Your saved plans couldn't be read."
  `{"plans":[["caleta",{}],["caleta",{}]]}` => "caleta Your saved plans couldn't be read."
  `{"plans":[["caleta",1],["caleta",{}]]}`  => "caleta"
  `{"plans":7}`                             => "Your saved plans couldn't be read."
  `[]`                                      => "Your saved plans couldn't be read."
  ""                                        => "Your saved plans couldn't be read."
}

test "whatever takes the place of part of one plan, the others are read as they were saved" (
  plans: [Plan; 4],
  hurt: Village,
  cut: (u16, u8),
  scrap: Text,
) {
  entries = Village.all.map(village => {
    var text = json.encode(plans[Int(village)])
    if village == hurt {
      from = Int(cut.0) % text.size
      text = text[..from] + scrap + text[min(from + cut.1, text.size)..]
    }

    `["` + village.name + `",` + text + "]"
  })

  found = salvage(`{"plans":[` + entries.join(",") + "]}")
  for village in Village.all {
    if village != hurt { expect found.plans.get(village) == plans[Int(village)] }
  }

  expect found.plans.has(hurt)
    or found.notices().has("The saved plan for {hurt.site().name} couldn't be read.")
}

test "a plan that's nested without end loses no other" {
  ending = each("", "]".repeat(100_000))
  sound = json.encode((Village.caleta, example_plan()))
  found = salvage(`{"plans":[["jorobas",` + "[".repeat(100_000) + ending + "]," + sound + "]}")
  expect found.plans.get(:caleta) == example_plan()
  expect found.notices() == ["The saved plan for Las Jorobas couldn't be read."]
}
