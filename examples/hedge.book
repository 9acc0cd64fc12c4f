control 1 1000 1000 100 "monument"
control 2 1100 1000 100 "monument"
setup A on 1 height 1.5 target 1.5
backsight 2 0-00-00
shot 10 45-00-00 90-00-00 20 target 2.3 "fence post"  # rod raised over a hedge
shot 11 90-00-00 90-00-00 50 "nail"
setup B on 11 height 1.5 target 1.5
backsight 1 0-00-00
shot 20 90-00-00 90-00-00 30 "corner"
