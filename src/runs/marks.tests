// Plates with saturated pixels, bad columns or ruled lines, and no mask.
import server/scenarios { CommandResult, run_command }
import ../main { with_tool }
import ./helpers { catalog_of }

const saturated_columns: Str = embed "../../test/plates/saturated_columns.txt"
const saturated_specks: Str = embed "../../test/plates/saturated_specks.txt"
const bright_column: Str = embed "../../test/plates/bright_column.txt"
const ruled: Str = embed "../../test/plates/ruled.txt"
const less_a_dark_with_column: Str = embed "../../test/plates/less_a_dark_with_column.txt"

test "saturated columns hide no star" with scenarios {
  with_tool(() => {
    expect run_command("-", input: saturated_columns) == CommandResult {
      stdout: catalog_of([
        "1,4.000,19.500,0.289,0.00725,,,644549.7,848,999.0791,40,11.54,0.00,90.0,0,edge saturated",
        "2,32.000,19.500,0.289,0.00725,,,643824.5,847,1000.585,40,11.54,0.00,90.0,0,edge saturated",
        "3,17.292,10.591,0.0377,0.038,,,7845.955,288,1000.038,20,1.05,1.01,-55.6,0,",
        "4,44.178,12.358,0.0545,0.0493,,,4878.284,283,1001.461,15,1.00,0.90,24.7,0,",
        "5,18.689,29.222,0.0278,0.0304,,,12210.76,295,999.6256,26,1.17,1.09,-73.3,0,",
        "6,37.362,28.316,0.0753,0.0614,,,4290.08,282,1000.622,15,1.06,0.87,-11.5,0,saturated crowded",
      ]),
    }
  })
}

test "scattered saturated pixels hide no star" with scenarios {
  with_tool(() => {
    expect run_command("- --saturation 4095", input: saturated_specks) == CommandResult {
      stdout: catalog_of([
        "1,23.600,5.600,0.00803,0.0063,,,18220.06,223,398.8391,5,1.02,0.80,5.7,0,saturated",
        "2,20.391,19.659,0.0281,0.0278,,,8131.27,199,400.0536,24,1.11,1.04,44.8,0,",
        "3,35.333,29.000,0.0153,0.0083,,,14877.63,220,398.9965,3,0.82,0.47,90.0,0,edge saturated",
        "4,1.000,35.667,0.00831,0.0153,,,18590.32,276,402.9506,3,0.92,0.21,28.2,0,edge saturated",
      ]),
    }
  })
}

test "a bright column doesn't hide a cutout's star" with scenarios {
  with_tool(() => {
    expect run_command("-", input: bright_column) == CommandResult {
      stdout: catalog_of([
        "1,4.000,15.512,0.289,0.0354,,,30438.08,333,1001.388,32,9.23,0.00,90.0,0,edge",
        "2,18.278,15.625,0.0387,0.0355,,,8011.859,296,1000.053,20,1.08,0.97,32.7,0,",
      ]),
    }
  })
}

test "a ruled row and column hide no star" with scenarios {
  with_tool(() => {
    expect run_command("-", input: ruled) == CommandResult {
      stdout: catalog_of([
        "1,15.837,15.849,0.0369,0.0368,,,180.1422,275,999.943,96,14.79,9.80,-45.0,0,edge",
        "2,22.325,24.571,0.0391,0.0372,,,7521.706,289,1000.18,19,1.09,0.97,-35.7,0,",
        "3,37.740,38.034,0.0603,0.0638,,,5085.44,284,1001.095,17,1.04,0.97,-49.5,0,",
      ]),
    }
  })
}

test "a quiet sky less a dark frame gives just its star and its saturated column" with scenarios {
  with_tool(() => {
    expect run_command("- --saturation 250", input: less_a_dark_with_column) == CommandResult {
      stdout: catalog_of([
        "1,4.000,29.500,0.289,0.158,,,2046.008,45.4,45.0083,60,17.32,0.00,90.0,0,edge saturated",
        "2,18.296,30.585,0.0829,0.0827,,,298.6391,17.8,45.00499,28,1.12,1.10,-40.8,0,",
      ]),
    }
  })
}
