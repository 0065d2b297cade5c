// What the guide teaches. Its examples are worked out by the same code as any note.

pub data Lesson { key title: Text, advice: Text, example: Text }

pub const all: List<Lesson> = [
  Lesson {
    title: "Write it as you’d say it",
    advice: "Words that aren’t arithmetic are ignored, and so is anything after //.",
    example: """
      van at $40 a day for 3 days
      12 boxes, $1.50 each
      (0.1 + 0.2) * 10^2 // exactly
      """,
  },
  Lesson {
    title: "Name things",
    advice: "Put a name before : or =, and use it below. Tab finishes a name that you’ve begun.",
    example: """
      rent: $1,800 a month
      deposit = 2 months of rent
      rent per year
      """,
  },
  Lesson {
    title: "Take percentages",
    advice: "A percentage that you add or subtract is taken of what comes before it.",
    example: """
      dinner $80 + 20% split 4 ways
      15% off $60
      $30 as a % of $120
      """,
  },
  Lesson {
    title: "Give a range",
    advice: "Put the smaller amount first, then “to” or a dash with no spaces. Answers and totals give the least and the most.",
    example: """
      piano $200 to $350
      3-4 hours at $90 an hour
      tip between $40 and $60
      total
      """,
  },
  Lesson {
    title: "Convert units",
    advice: "There’s length, area, volume, weight, time, temperature, data and energy.",
    example: """
      5 ft 10 in to cm
      180 miles at 60 mph
      €50 at 1.10 dollars per euro
      """,
  },
  Lesson {
    title: "Sizes and counts",
    advice: "A size is ignored if the price is for something else. A bare number is a count, so “Motel 6 at $79 a night” is six rooms. Put a : after such a description.",
    example: """
      26 ft truck at $40 a day for 3 days
      30 ft of rope at $2
      Motel 6: $79 a night
      2 bedroom flat: $900 a month
      """,
  },
  Lesson {
    title: "Add up a section",
    advice: "A total goes back to the last # heading, and a subtotal to the last total of any kind.",
    example: """
      # Lunch
      soup $6.50
      tea $3.50
      subtotal
      tip 20% of subtotal
      total
      """,
  },
  Lesson {
    title: "Add up everything",
    advice: "A grand total goes back to the top. A total adds money unless you give it other units.",
    example: """
      bus fare $3
      bus ride 45 min
      # Then
      ferry fare $12
      grand total
      grand total in hours
      """,
  },
  Lesson {
    title: "Leave a line out",
    advice: "Write (not counted) on a budget or a quote that you turned down. It keeps its answer and its name, and no total adds it.",
    example: """
      budget: $1,000 (not counted)
      Allied $900 (not counted)
      Mayflower $650
      total
      budget - total
      """,
  },
]
