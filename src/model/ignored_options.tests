// Compares the program's reports on one inventory with and without ignored options.
import ./draws { Draw }
import ./program { Wording, all_output, inventory_for }

test "an ignored option makes no difference, whatever its value" (draw: Draw, value: Text) {
  world = draw.world()
  wording = Wording {
    password: value.percent_encode(),
    password_option: "Max_Age",
    ignored_options: ["mAX_aGE", each("unused", "hostname")],
  }

  expect all_output(inventory_for(world, wording)) == all_output(inventory_for(world))
}

test "ignoring options that no string has makes no difference" (draw: Draw) {
  world = draw.world()
  usual = Wording { password_option: each("password", "max_age") }
  names: List<Text> = ["max", "max_ages", "hos", "ports", "target_session"]
  expect all_output(inventory_for(world, Wording { ..usual, ignored_options: names }))
    == all_output(inventory_for(world, usual))
}

// Apart from the password, each of a World's options chooses the server.
test "no list that's accepted hides an option that chooses the server" (draw: Draw) {
  world = draw.world()
  name = each("host", "port", "target_session_attrs", "localSocket", "password")
  usual = Wording { password_option: "password" }
  gathered = inventory_for(world, Wording { ..usual, ignored_options: [name] }) catch _ {
    expect name != "password"
    return
  }

  expect all_output(gathered) == all_output(inventory_for(world, usual))
}
