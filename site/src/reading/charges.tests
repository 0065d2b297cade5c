import ../helpers { expect_answers, last_answer }

test "a price isn't replaced by its tax, tip or discount" {
  expect_answers("""
    sofa $800 with tax at 8% => $864
    sofa $800 and tax at 8% => $864
    sofa $800 with a discount at 20% => $640
    sofa $800 less discount at 20% => $640
    3 nights at $90 a night with tax at 12% => $302.40
    dinner $80 with tip at 15-20% => $92–$96
    sofa £800 including VAT at 20% => £800
    sofa £800 incl. VAT at 20% => £800
    sofa $800, tax at 8% => broken
    """)
}

test "otherwise at takes a part of a price" {
  expect_answers("""
    tax on $800 at 8% => $64
    tax and duty on $800 at 8% => $64
    $1000 loan at 5% => $50
    $1000 loan, at 5% => $50
    savings: $1000 => $1,000
    bonds: $2000 => $2,000
    savings at 2% and bonds at 5% => $120
    $800 plus tax on bonds at 8% => $960
    """)
}
