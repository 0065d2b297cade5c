// The notes that a first visit begins with.

pub const moving = """
  # Moving to Portland
  // Change any number, or point at an answer to see what fed it.
  distance = 420 miles
  sales tax = 8%
  distance at 60 mph

  # Truck
  truck hire at 40 dollars a day for 3 days
  fuel: distance at 10 mpg at $3.80 a gallon
  2 movers at $35 an hour for 4 hours
  total

  # Packing
  Ask Sam for spare blankets before March 3.
  24 boxes at $1.85 each
  tape and bubble wrap, about $30.60
  subtotal
  sales tax of subtotal
  total

  # All in
  grand total
  my share: grand total split 2 ways

  """
