# Lot 14, in metres. A day on which everything went wrong.
control 1 5000.000 5000.000 100.000 "road monument"
control 2 5182.410 5003.275 101.240 "road monument"

setup A on 1 height 1.552 target 1.800
backsight 2 0-00-00
shot 10 71-12-40 89-21-15 84.316 "traverse nail"
shot 101 38-05-10 87-40-30 21.874 target 2.600 "SW corner"  # rod raised over a hedge
shot 102 11-47-55 89-32-05 68.209 "NW corner"

setup B on 100 height 1.610 target 1.800  # meant 10
backsight 1 0-00-00
shot 103 320-48-20 90-48-10 11.563 "SE corner"
shot 11 104-18-35 89-55-40 57.942 "traverse nail"

setup C on 11 height 1.498 target 1.800
shot 104 10-02-15 90-31-45 15.627 "NE corner"  # no backsight yet
backsight 10 0-00-00
shot 101 52-47-30 90-10-20 44.508 "well"  # 101 is the SW corner

correct B on 10
