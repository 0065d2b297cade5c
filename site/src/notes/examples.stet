// The notes that a first visit begins with.

pub const moving = """
  # Moving to Portland
  // Change any number, or point at an answer to see what fed it.
  budget: $1,500 (not counted)
  distance = 420 miles
  sales tax = 8%
  distance at 60 mph

  # Truck
  truck hire at 40 dollars a day for 3 days
  fuel: distance at 8-10 mpg at $3.80 a gallon
  2 movers at $35 an hour for 3 to 4 hours
  piano $200-$350
  total

  # Packing
  Ask Sam for spare blankets before March 3.
  24 boxes at $1.85 each
  tape and bubble wrap, about $30.60
  subtotal
  sales tax of subtotal
  total

  # All in
  grand total
  my share: grand total split 2 ways
  left over: budget - grand total

  """

pub const trip = """
  # A weekend in Lisbon
  // Euros and dollars never mix until you give a rate.
  rate = 1.10 dollars per euro
  friends = 4

  # While we’re there
  2 rooms for 3 nights at €85 a night
  dinner by the river, €96 with a 10% tip
  8 custard tarts a day at €1.40 each for 3 days
  spending: total

  # Settling up
  spending at rate
  flights: friends at $412 each
  total
  each of us owes: total / friends

  """

pub const painting = """
  # Painting the bedroom
  height = 8 ft 6 in
  walls = 2 * (12 ft + 14 ft) * height
  surface = walls - 15% // for the door and windows
  surface in square meters

  paint: 2 coats of surface at 350 sq ft a gallon, rounded up
  2 coats of surface at 150 sq ft an hour

  # Shopping
  paint at $38.50 a gallon
  roller set, $24 with 25% off
  3 rolls of tape, $4.20 each
  total

  """
