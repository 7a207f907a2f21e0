// Estimating the sky.
import server/scenarios { CommandResult, run_command, write_file }
import ../grid { Grid }
import ../main { with_tool }
import ../samples { grid_text }
import ./helpers { catalog_of, column_of, header }

const darker_to_the_right: Str = embed "../../test/plates/darker_to_the_right.txt"
const less_a_dark: Str = embed "../../test/plates/less_a_dark.txt"
const less_a_fog: Str = embed "../../test/plates/less_a_fog.txt"
const grainy: Str = embed "../../test/plates/grainy.txt"

test "--tile sets how closely the sky is followed" with scenarios {
  // The sky is a staircase of steps that are `width` pixels wide, and the star is on the first.
  // Only a tile that's no wider than a step finds the sky's exact level there.
  (option, width, is_exact) =
    each(("--tile 16", 16, true), ("", 32, false), ("", 64, true), ("--tile 128", 64, false))

  var sky = ""
  for x in 0..128 { sky.add("{100 + x / width * 50} ") }
  image = "{sky}\n".repeat(3) + "100 100 100 9000 9100 9000 {sky[24..]}\n" + "{sky}\n".repeat(3)
  with_tool(() => {
    // The threshold keeps the steps themselves from being detected.
    levels = column_of("sky", run_command("- --threshold 150 {option}", input: image))
    expect levels.size == 1 and (levels[0] == "100") == is_exact
  })
}

test "a small open area has its own sky, though a larger one is open too" with scenarios {
  mask = Grid.from_pixels(192, 31, pixel => if pixel.x is 0..=31 | 147..=172 { 0.0 } else { 1.0 })
  with_tool(() => {
    write_file("mask", grid_text(mask))
    expect run_command("- --mask mask --tile 32", input: darker_to_the_right) == CommandResult {
      stdout: catalog_of([
        "1,159.601,14.795,0.0282,0.0291,,,8778.498,217,401.8246,28,1.15,1.12,-62.3,0,",
        "2,10.275,15.379,0.0315,0.0297,,,9217.483,234,596.3437,26,1.15,1.09,-0.9,0,",
      ]),
    }
  })
}

test "a quiet sky has no sources once a dark frame or fog is subtracted" with scenarios {
  plate = each(less_a_dark, less_a_fog)
  with_tool(() => {
    expect run_command("-", input: plate) == CommandResult { stdout: header }
  })
}

test "grain widens the errors" with scenarios {
  with_tool(() => {
    expect run_command("- --threshold 5", input: grainy) == CommandResult {
      stdout: catalog_of([
        "1,20.305,18.602,0.0258,0.0231,,,19807.39,648,398.2791,22,1.07,1.02,1.4,0,",
        "2,44.471,43.270,0.0446,0.0444,,,8906.966,640,399.6563,15,0.97,0.93,-53.3,0,",
      ]),
    }
  })
}
