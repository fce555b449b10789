// Compares the program's reports on one inventory with different passwords.
import ../helpers { Piece, password_of }
import ./draws { Draw }
import ./program { Wording, report_for }
import ./worlds { World }

fn report_with(world: World, password: Str, option: Text? = none) -> Text {
  report_for(world, Wording { password, password_option: option })
}

test "the report says nothing of a password, but whether it can be parsed" (
  draw: Draw,
  pieces: List<Piece>,
) {
  world = draw.world()
  printed = report_with(world, password_of(pieces))
  must_be_escaped = pieces.any(piece => {
    piece is :at | :slash | :question | :hash | :percent | :open | :close | :newline | :wide_at
  })

  expect printed == report_with(world, if must_be_escaped { "#" } else { "plain" })
}

test "the report says no more of a password that's in an option" (draw: Draw, pieces: List<Piece>) {
  world = draw.world()
  option = each("password", "sslPassword")
  printed = report_with(world, password_of(pieces), option)
  expect not printed.contains("hunter")
  if pieces.any(piece => piece is :at | :hash | :percent | :newline) {
    expect printed == report_with(world, "#")
  } else {
    // To a driver, too, the password ends at an & and more options follow.
    end = pieces.find(:ampersand) else pieces.size
    expect printed == report_with(world, "plain{password_of(pieces[end..])}", option)
  }
}

test "an escaped password makes no difference, wherever it is" (draw: Draw, password: Text) {
  world = draw.world()
  expected = report_with(world, "plain")
  expect report_with(world, password.percent_encode()) == expected
  expect report_with(world, password.percent_encode(), "password") == expected
}
