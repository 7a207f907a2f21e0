// Reading the image and the mask, and saving the map.
import server/scenarios { CommandResult, read_file, run_command, write_file }
import ../main { one_star, with_tool }
import ./helpers { catalog_of, even_flat, refusal }

const with_commas: Str = embed "../../test/plates/with_commas.txt"
const cutout: Str = embed "../../test/plates/cutout.txt"

test "an image that can't be read is refused" with scenarios {
  with_tool(() => {
    expect run_command("absent") == refusal(2, "absent: no such file or folder")
    expect run_command("ragged")
      == refusal(2, "ragged: line 2: the row's length is 1, but the first row's is 2")
    expect run_command("-", input: "1 2\n3 x")
      == refusal(2, "-: line 2, column 2: expected a number or nan")
    expect run_command("-", input: "1e100 1.1e100")
      == refusal(2, "-: line 1, column 2: the number is beyond 1e100")
    expect run_command("-", input: "") == refusal(2, "-: there are no numbers in it")
    expect run_command("-", input: "nan 65535")
      == refusal(2, "-: every pixel is masked or saturated")
  })
}

test "a plate may have comments, commas, CR LF and masked pixels" with scenarios {
  with_tool(() => {
    expect run_command("-", input: with_commas) == CommandResult {
      stdout: catalog_of([
        "1,9.285,8.613,0.0249,0.0258,,,6857.423,182,317.7249,22,0.99,0.99,63.1,0,",
        "2,22.377,15.193,0.0378,0.0383,,,3876.59,176,344.7118,17,0.99,0.92,-41.4,0,masked",
      ]),
    }
  })
}

test "a plate whose lines end in CR alone has the same catalog" with scenarios {
  with_tool(() => {
    expect run_command("-", input: one_star.replace("\n", "\r")) == run_command("star")
  })
}

test "a mask has to be the size of the image" with scenarios {
  with_tool(() => {
    expect run_command("- --mask pair", input: "1 2 3")
      == refusal(2, "pair: the mask has to be 3 x 1 pixels, as the image is")
  })
}

test "the map gives each detected pixel its source" with scenarios {
  sky = "0 0 0 0 0 0 0\n"
  with_tool(() => {
    expect run_command("- --map map", input: "{sky}{sky}0 400 300 90 500 900 0\n{sky}").exit_code
      == 0
    expect read_file("map") == "{sky}{sky}0 2 2 1 1 1 0\n{sky}"
  })
}

test "the map never replaces an input, and says if it can't be saved" with scenarios {
  with_tool(() => {
    write_file(
      "mask",
      one_star.replace("110", "0").replace("410", "0").replace("610", "0").replace("10", "0"),
    )
    write_file("known", "x,y,magnitude\n4,3,12\n")
    write_file("flat", even_flat(9, 7, 1.0))
    for input in ["star", "./mask", "known", "flat"] {
      before = read_file(input.trim_prefix("./"))
      expect run_command("star --radius 2 --mask mask --flat flat --references known --map {input}")
        == refusal(2, "{input}: the map would replace an input")
      expect read_file(input.trim_prefix("./")) == before
    }

    expect run_command("star --map absent/map") == refusal(3, "absent/map: no such file or folder")
  })
}

test "the map doesn't replace the image under another spelling of its name" with scenarios {
  with_tool(() => {
    write_file("plate.txt", cutout)
    expect run_command("plate.txt --map ./plate.txt")
      == refusal(2, "./plate.txt: the map would replace an input")
    expect read_file("plate.txt") == cutout
  })
}
