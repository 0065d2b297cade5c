import ../helpers { expect_answers }

test "each unit has its proper size" {
  equalities = """
    10 mm = 1 cm; 100 cm = 1 m; 1000 m = 1 km; 1 inch = 2.54 cm; 12 inches = 1 ft; 3 ft = 1 yd
    1760 yd = 1 mile; 640 acres = 1 sq mile; 100 ha = 1 km²; 1 ml = 1 cm³; 1000 ml = 1 liter
    3 tsp = 1 tbsp; 2 tbsp = 1 fl oz; 8 fl oz = 1 cup; 2 cups = 1 pint; 2 pints = 1 quart
    4 quarts = 1 gal; 1 gal = 231 cubic inches; 1000 mg = 1 g; 1000 g = 1 kg; 1000 kg = 1 tonne
    16 oz = 1 lb; 1 lb = 0.45359237 kg; 2000 lb = 1 ton; 60 s = 1 min; 60 min = 1 hour
    24 hours = 1 day; 7 nights = 1 week; 365 days = 1 year; 12 months = 1 year; 1 night = 1 day
    1000 bytes = 1 kB; 1000 kB = 1 MB; 1000 MB = 1 GB; 1000 GB = 1 TB; 1000 Wh = 1 kWh
    100 cents = $1
    """

  for equality in equalities.replace("\n", ";").split(';') {
    expect_answers("{equality.trim().replace("=", "divided by")} => 1")
  }
}
