// Checks that each price in a line can be read.
