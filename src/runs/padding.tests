// Masking a blank frame with --padding.
import random
import sim
import server/scenarios { CommandResult, read_file, run_command, write_file }
import ../grid { Grid }
import ../main { with_tool }
import ../samples { Star, grid_text, starlight }
import ./helpers { Side, catalog_of, padding_by_definition, refusal }

const framed: Str = embed "../../test/plates/framed.txt"
const padded_at_sky_level: Str = embed "../../test/plates/padded_at_sky_level.txt"

test "--padding masks a frame, and a star that touches it is flagged" with scenarios {
  with_tool(() => {
    expect run_command("- --padding 0", input: framed) == CommandResult {
      stdout: catalog_of([
        "1,19.307,14.200,0.0526,0.0509,,,4885.652,196,399.6868,23,1.17,1.14,55.9,0,masked",
        "2,33.604,19.487,0.0317,0.0328,,,8876.825,201,400.2114,32,1.26,1.25,-40.8,0,",
        "3,25.234,29.564,0.0636,0.0679,,,3644.863,187,401.4555,20,1.24,1.01,-47.0,0,",
      ]),
    }
  })
}

test "--padding leaves the other pixels that have its count" with scenarios {
  with_tool(() => {
    expect run_command("- --padding 400", input: padded_at_sky_level) == CommandResult {
      stdout: catalog_of([
        "1,11.437,12.255,0.0531,0.047,,,5640.226,195,400.3315,26,1.23,1.14,18.5,0,masked",
        "2,28.166,12.561,0.044,0.0455,,,6115.093,195,401.3256,26,1.21,1.20,-18.1,0,",
      ]),
    }
  })
}

test "an image that's all padding is refused" with scenarios {
  with_tool(() => {
    expect run_command("- --padding 7", input: "7 7 7 7 7 7\n".repeat(5))
      == refusal(2, "-: every pixel is masked or saturated")
  })
}

test "a star that touches padding never sets the scale" with scenarios {
  with_tool(() => {
    write_file("known", "x,y,magnitude\n19.3,14.2,12\n")
    expect run_command("- --padding 0 --references known", input: framed)
      == refusal(1, "no reference star can set the scale (0 unmatched, 1 flagged, 0 ambiguous)")
  })
}

test "--padding gives the same run as a mask of the same pixels" (
  width: Side,
  height: Side,
  seed: Int,
) with scenarios {
  count = sim.one_of([0.0, -32768.0, 100.0, 0.1, 65535.0, 1e100])
  var rng = random.new(seed)

  // Where about 0.4 of the pixels have the count, they wind far into the image.
  blank_share = 0.6 * rng.float()
  star = Star {
    x: F64(width) * rng.float(),
    y: F64(height) * rng.float(),
    flux: 9000.0,
    sigma: 1.0,
  }

  counts = Grid.from_pixels(width, height, pixel => {
    if rng.chance(0.03) { return F64.nan() }
    if rng.chance(blank_share) { return count }
    (100.0 + starlight([star], pixel) + 3.0 * rng.normal()).round()
  })

  padding = padding_by_definition(counts, count)
  mask = Grid.from_pixels(width, height, _ => if rng.chance(0.1) { 1.0 } else { 0.0 })
  both =
    Grid.from_pixels(width, height, pixel => if padding.has(pixel) { 1.0 } else { mask.at(pixel) })
  flat = Grid.from_pixels(width, height, _ => if rng.chance(0.1) { 0.0 } else { 0.5 + rng.float() })
  with_tool(() => {
    write_file("plate", grid_text(counts))
    write_file("mask", grid_text(mask))
    write_file("both", grid_text(both))
    write_file("flat", grid_text(flat))
    for option in ["", "--flat flat"] {
      expect run_command("plate --radius 2 --padding {count} --mask mask --map first {option}")
        == run_command("plate --radius 2 --mask both --map second {option}")
      expect read_file("first") == read_file("second")
    }
  })
}
